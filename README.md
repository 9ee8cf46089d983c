# navwarn

navwarn is a command for the watch officers of a vessel traffic center, who need to know about unlit
buoys, wrecks and temporary work areas. It reads the bulletins that announce, amend or cancel
numbered warnings, in whatever order they arrive, and keeps the set of warnings in force. It lists
the serial numbers that were skipped, and gives each officer a handover sheet of what has changed in
their sectors. A warning stays on that sheet until the officer acknowledges its current wording.

## A day on watch

Build the program in the project's top folder, and put it on your path:

    stet build -o tmp/navwarn && PATH="$PWD/tmp:$PATH"

Then type the commands that follow a `$`. They keep their state in a new folder, `navwarn-data`, so
remove that if you want to try them again. First, set up the sectors and their officers, and take in
the morning's bulletins.

    $ navwarn setup examples/roster.json
    Saved 3 sectors and 2 officers.
    $ navwarn ingest examples/morning.jsonl
    SG-1/27: now in force
    SG-2/27: canceled
    SG-5/27: now in force
    Missing numbers, which may be warnings for any sector:
      SG-3..4/27

Tan comes on watch and prints a sheet. The option `--now` is only there so that your sheet has the
same time as this one. Leave it out in real use.

    $ navwarn --now 2027-01-10T01:00Z brief tan
    HANDOVER SHEET for tan
    Sectors: west, central
    Printed: 2027-01-10 01:00 UTC

    == NEW (2) ==

    SG-1/27, in west
      | Isolated danger buoy unlit.
      Point: 01-11.20N 103-40.55E

    SG-5/27, in central
      | Cable works until 20 Jan. Wide berth requested.
      Area:  01-13.00N 103-50.00E, 01-14.00N 103-56.00E, 01-15.00N 103-50.00E

    Missing numbers, which may be warnings for any sector:
      SG-3..4/27

    When you have read this sheet, acknowledge it with: navwarn ack tan 1

Tan reads the sheet, and runs the command at its foot. More bulletins come in later. One of them is
the original of SG-2/27, whose cancellation arrived first.

    $ navwarn ack tan 1
    tan, sheet 1: acknowledged SG-1/27, SG-5/27.
    $ navwarn ingest examples/afternoon.jsonl
    SG-2/27: no change, stays canceled
    SG-1/27: amended
    SG-3/27: now in force
    SG-5/27: canceled
    Missing numbers, which may be warnings for any sector:
      SG-4/27

Tan's next sheet has just the changes. SG-3/27 isn't on it, since that's in Nair's sector.

    $ navwarn --now 2027-01-10T07:00Z brief tan
    HANDOVER SHEET for tan
    Sectors: west, central
    Printed: 2027-01-10 07:00 UTC

    == AMENDED (1) ==

    SG-1/27, revision 1, in west
      | Isolated danger buoy missing.
      Point: 01-11.20N 103-40.55E
      This replaces what you acknowledged:
        | Isolated danger buoy unlit.
        Point: 01-11.20N 103-40.55E

    == CANCELED (1) ==

    SG-5/27, in central
      | Cable works until 20 Jan. Wide berth requested.
      Area:  01-13.00N 103-50.00E, 01-14.00N 103-56.00E, 01-15.00N 103-50.00E

    Missing numbers, which may be warnings for any sector:
      SG-4/27

    When you have read this sheet, acknowledge it with: navwarn ack tan 2

Tan acknowledges that sheet too. On learning that SG-4/27 was never issued, Tan accounts for it.

    $ navwarn ack tan 2
    tan, sheet 2: acknowledged SG-1/27, SG-5/27.
    $ navwarn account SG-4/27 "Never issued"
    SG-4/27: accounted for
    No numbers are missing.

## The commands

| Command | What it does |
|-|-|
| `setup ROSTER` | It saves the sectors and officers. Run it again to change them. |
| `ingest FILE...` | It takes in bulletins. The file `-` is standard input. |
| `brief OFFICER` | It prints that officer's handover sheet. |
| `ack OFFICER SHEET [NUMBER...]` | It acknowledges a sheet, or just the warnings that you name. |
| `list [OFFICER]` | It lists the warnings in force, or just those in that officer's sectors. |
| `missing` | It lists the missing numbers, the refused lines and the explanations. |
| `account NUMBERS REASON` | It explains why a number, or a range such as `SG-3..7/27`, won't come. |
| `dismiss LINES` | It clears a refused line, or a range such as `1..9`, once that's dealt with. |

A skipped number is missing until any bulletin about it arrives, or until it's explained. Missing
numbers and refused lines are on every officer's sheet, and acknowledging doesn't clear them.

**An explanation is permanent, so check a large gap first.** If SG-200/27 is a slip for SG-2/27, and
you explain away SG-2..199/27, that year's later gaps below 200 are never listed.

The state is one file in the folder that `--data` or `NAVWARN_DATA` names, or else in
`./navwarn-data`. Officers who share that folder can run commands at the same time.

The exit code is 1 if a bulletin, a roster or a request was refused, 2 for a wrong command line or a
file that can't be read or saved, and 3 if the output was lost after the work was saved.

## Bulletins and the roster

Each line of a bulletin file is one of these. An amendment restates the whole warning, and its
revision counts up from 1.

    {"action":"announce","number":"SG-1/27","text":"Buoy unlit.","area":{"point":"01-11.2N 103-40.55E"}}
    {"action":"amend","number":"SG-1/27","revision":1,"text":"Buoy adrift.","area":{"polygon":["01-11N 103-40E","01-12N 103-40E","01-12N 103-42E"]}}
    {"action":"cancel","number":"SG-1/27"}

A number is a series, a serial and a two-digit year, as in `SG-12/27` or `NAVAREA-XI-3/27`. A
position is in degrees and minutes, with up to four decimal places. A line that can't be read is
reported and refused, and the others are taken in. Since it may have been a warning, it's saved, and
shown with its reason on every officer's sheet and by `missing`. Refused lines are numbered from 1
as they arrive, and one that has been saved before isn't saved again, even if it was dismissed.
`dismiss 1` or `dismiss 1..9` clears those in its range that are waiting, for everyone, and never
one that arrives later. Sending a corrected bulletin doesn't clear the line.

[examples/roster.json](examples/roster.json) shows a roster: each sector's corners in order, and
each officer's sectors. `setup` refuses a sector whose boundary crosses itself or turns straight
back along the edge that it came by, or whose corners are all one place. So a jetty needs some
width. A corner that's repeated in a row counts once, and the last joins the first. A boundary may
otherwise touch or run along itself, to go round an island, but it crosses itself if it joins its
own path from one side and leaves on the other. **Other misordered corners may go unnoticed,** and
drop part of a sector with its warnings, so check a new sector on a chart.

A warning's polygon is refused too if it crosses itself. It may double back or enclose no water, as
when it traces a cable out and back.

## Replacing a warning

An announcement may name one older warning that it replaces, whether or not that one has arrived.
This cancels it, and `ingest` prints a line for each of the two. The field isn't part of the
wording, so it outlasts amendments and never causes a conflict. To replace several warnings, send
the announcement once for each. A line is refused if it names its own number or a later one in its
series, which is a later year or a higher serial of the same year. Any number of another series is
allowed. An amendment or a cancellation that has the field is refused too.

    {"action":"announce","number":"SG-3/27","text":"Wreck, now buoyed.","area":{"point":"01-11N 103-40E"},"replaces":"SG-1/27"}

- For an officer who was told of the old warning, the replacement's item under NEW ends with "This
  replaces SG-1/27, which is canceled:" and its latest wording. Others see just the new one.
- If no replacement is under NEW on that sheet, as when it's in another sector, the old warning is
  under CANCELED. Its item ends with a line such as "Replaced by SG-5/27, SG-6/27.", which has every
  warning whose announcement named it, wherever that is and whether or not it's still in force.
- Acknowledging the replacement acknowledges the cancellations that were shown with it. An old
  number can be acknowledged alone, too.

**A mistyped cancellation, or any other mistyped `replaces`, still cancels for good.** The warning
that it names stays canceled, even if it has yet to arrive, and its number isn't listed as missing.

## Temporary warnings

An announcement or an amendment may have `"from"`, `"until"` or both, in UTC and in exactly this
form, in the years 2000 to 2099. They're part of the wording, so an amendment has to restate them.
Dates in a warning's text aren't read.

    {"action":"announce","number":"SG-2/27","text":"Cable works.","area":{"point":"01-10N 103-40E"},"from":"2027-01-20T16:00Z","until":"2027-01-22T09:00Z"}

- Before `from`, the warning is in force, and is marked "not yet started". An officer who
  acknowledges it with that mark gets it again under STARTED, or AMENDED if it has been reworded.
- At `until`, it's no longer in force. An officer who was told of it gets it under ENDED, and others
  never see it. `ingest` says "already ended" of one that arrives too late. An amendment can extend
  it, unless it's canceled.
- Each sheet lists the starts and ends of the next 24 hours in the officer's sectors, whether or not
  the warnings have been acknowledged.

`--now` replaces the clock for one run, as in `navwarn --now 2027-01-20T16:00Z list`. **It isn't a
preview:** `brief` still issues a sheet, which replaces the officer's last one, and `ack` still
saves. If a later run's time is earlier, what was acknowledged too soon comes back under NEW.

## Limits to know about

- A well-formed slip is taken as sent. A revision that's too high can't be taken back and hides
  later amendments, a wrong `until` ends a warning, and a wrong position moves it.
- A replacement cancels the old warning at once, even if the new one hasn't started.
- A conflict hides a wording's own start and end from the next 24 hours.
- A box more than half the world wide is taken the short way round.
- A sector may have no officer, and a new officer inherits a namesake's acknowledgments.
- Restoring an older state reuses sheet numbers, so an old page's command may acknowledge a new one.
- A printed command that names no folder acts on the default folder of wherever it's run.

[NOTES.md](NOTES.md) has the finer rules.

## What's proved

`stet prove` shows that the rules below hold for every input, in runs that don't panic. They start
from the state as it was read, and end with the state that's handed over to be saved. Three things
that they rely on are only tested:

- **Reading.** It's only tested that files, bulletins, times and the clock are read as they were
  meant, and that the right lines are refused.
- **The command line.** It's only tested that each command does its own job and no other, with the
  officer, sheet and numbers that were typed. That includes that no command but `ack` acknowledges,
  and none but `account` explains a number. The rules under "Every command" are proved even so.
- **Printing.** A *sheet* below is the saved record of what an officer was told. Of the printed
  page, just what's under "The printed page" is proved. Nothing is proved of what `list`, `missing`
  or any other command prints.

**Bulletins**
- `ingest` takes in every line of its files that reads as a bulletin, and nothing else.
- A cancellation or a `replaces` cancels its warning, and nothing else does. A warning's highest
  revision stands.
- `replaces` leaves the same warnings in force, and the same numbers missing, as a separate
  cancellation would.
- No announcement cancels a later number of its own series. That other numbers are allowed is only
  tested.
- The same bulletins, in any order and however often each comes, leave the same warnings in force
  at any time, in the same words, and the same numbers missing. A repeat doesn't change its warning
  at all.
- A number is missing exactly when a higher one of its series and year is known, and it has neither
  a bulletin nor an explanation.
- An explanation clears just the missing numbers in its range, and changes no warning. It can't
  cover a number above the highest one known.

**Times**
- A warning has started once any of its wordings has, and has ended once all of them have.
- It's in force exactly when it has a wording, isn't canceled and hasn't ended at this run's time.

**Sectors**
- A warning is found to touch a sector exactly when they have a place in common, however small, and
  on either side of the 180th meridian. The arithmetic can't overflow. This is about a flat chart of
  latitude and longitude, where each edge takes the short way round the world.
  [src/plane.stet](src/plane.stet) says what counts as inside.
- No bulletin or roster is read with a boundary that's found to cross itself. Finding the crossings
  is only tested.

**Sheets**
- A warning in force that touches an officer's sector is on their sheet until they've acknowledged
  its current wording. It comes back if it starts after they acknowledged it as not yet started, or
  if an earlier clock undoes its start.
- If an officer has a warning on their sheet, or has acknowledged it as in force, their next sheet
  tells them if it has been canceled, has ended or has left their sectors. It gives the first of
  those that applies. Other officers aren't told.
- If they've acknowledged it as not yet started, and it has started, their next sheet has it without
  that mark, or says that it's gone.
- A sheet has a warning as in force, not yet started, ended, canceled or outside their sectors only
  if it is.
- A sheet says that one warning replaces another only if an announcement said so. It always says so
  if it has both the old one's cancellation and the new one in force, unless the officer has already
  acknowledged a wording of the new one.
- An acknowledgment needs the number of that officer's latest sheet, which no colleague's has. It
  changes nothing for a colleague.
- It covers just the chosen items, and the cancellations that the sheet says they replace. It
  records them as that sheet worded and marked them, whatever the time is now.

**The printed page**
- The page that `brief` makes has an entry for:
  - each item on the sheet, with each wording that acknowledging it would record. A replaced warning
    may have a "This replaces" entry instead of its own. If it doesn't, its own entry ends with the
    number of every warning that replaced it.
  - each start and end in the next 24 hours of a warning in force in the officer's sectors.
  - each refused line that hasn't been dismissed.
- The rest is only tested: that an entry spells out the right number, mark, words, area and times,
  that it's under the right heading or replacement and in order, and that the page has no other
  entries. So are the missing numbers, the closing command, and that the whole page is written out.

**Refused lines**
- When `ingest` saves, the state has every line of its files that isn't blank and doesn't read as a
  bulletin. Lines are told apart by their exact bytes, less the space around them. That the reason
  is the one reported, and that a repeat isn't saved again, are only tested.
- Dismissing clears just the waiting lines in its range, and changes no warning, missing number or
  acknowledgment. When `dismiss` refuses a range is only tested.

**Every command, including any that's added later**
- A canceled warning stays canceled, a wording only gives way to a higher revision, and no number,
  explanation or replacement is forgotten.
- Only `ingest` changes what's saved of a warning, and none is saved as canceled unless its
  cancellation, or a `replaces` that names it, was read. So a wrong clock can't cancel one.
- No warning is saved as replacing another unless an announcement that said so was read. Nor is one
  saved as replacing a later number of its series, unless the state had that already.
- What an officer has acknowledged only changes to what their sheet said.
- A refused line keeps its number, text and reason. It's only dismissed by a `dismiss` whose range
  has it, and then stays so.
- `setup` changes only the roster, and no other command changes the sectors or who watches them.

## What's checked on every run

- Bulletins, rosters and the saved state are checked as they're read. A state is refused as damaged
  if two sheets share a number, if a sheet pairs warnings that it doesn't have as in force and
  canceled, or if it has lost a warning that an officer was told of. An edit by hand that leaves a
  valid state isn't noticed.

## What's only tested

`stet test --thorough --scripts` runs these tests.

- **Reading.** Tests cover how bulletins and rosters are read, and the reasons for refusing them.
  That includes a sector that turns back or is one place, and an edge from 180W to 180E.
- **Crossing.** Which boundaries cross themselves is compared with a model that traces them with a
  pen, on thousands that touch, run along themselves and turn back.
- **Touching.** To show that the proof's idea of touching is the usual one, it's compared with a
  model that uses other methods, on shapes from a meter across to an ocean.
- **Printing.** Whole sheets, lists, confirmations and explanations from the real commands are
  compared with a model over thousands of steps, with several texts, points, polygons, times,
  replacements, missing numbers and refused lines, and a clock that jumps both ways. The model says
  what `ingest` prints, too. The commands that pages print are run as they stand, with odd names and
  other folders, and in `sh` with every byte that a folder's name can have. The example above is
  run from this page, and has to print just what's shown.
- **Saving.** Tests check that a state reads back as it was written, and that an earlier one opens.
  They run commands at the same time, and try a kill, a power cut or a failing disk at each step.
- **Size.** Each command is run on 100,000 warnings. `ingest`, `list`, `brief` and `ack` are run on
  as many that start and end, `ingest`, `brief` and `ack` on as many that are replaced, and
  `ingest`, `brief`, `dismiss` and `missing` on as many refused lines. `ingest` is also given a
  polygon of 200,000 corners, and ones of 1,000 whose edges all meet.

## Finding your way in the code

- src/main.stet reads the command line, and src/store.stet saves the state.
- src/bulletins.stet reads bulletins, and src/register.stet keeps what they've said.
- src/briefing.stet decides what's on a sheet, and src/station.stet issues it.
- src/pages.stet and src/pages/ make the text that each command prints.
- src/proofs/ has the terms and lemmas of the longer claims. None of it is built into the program.
- src/end_to_end/ tests whole commands, with a file for each subject. It runs them by the helpers in
  src/main.tests, and builds their input by those in src/bulletin_lines.tests.
- The scripts in test/ try the built program.
