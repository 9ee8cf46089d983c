# Reviews

## 2027-01-07, at 83b4acd

### Bugs
**1. `setup` accepts a sector that crosses itself along a shared stretch, and a wreck is then on
nobody's sheet.** This roster has its third and fourth corners swapped:

    {"sectors":{"west":["01-10N 103-45E","01-05N 103-45E","01-05N 103-30E","01-00N 103-30E","01-05N 103-35E","01-05N 103-40E"]},"officers":{"tan":["west"]}}

Run `setup` with it, `ingest` this line, and run `brief tan`:

    {"action":"announce","number":"SG-1/27","text":"Wreck.","area":{"point":"01-04N 103-38E"}}

- **Right answer:** `setup` refuses the roster, naming west, and exits 1. The boundary is a bow tie:
  it comes up to its own edge on 01-05N from the south, follows it for five minutes, and leaves to
  the north. README.md and NOTES.md say that a boundary that crosses itself is refused, even exactly
  at a corner, and README.md only lets one run along itself "otherwise". The same roster is refused
  as crossing if its last corner is left out, or its fifth is moved 0.0001 minutes north.
- **What it did:** it printed "Saved 1 sector and 1 officer." and exited 0. Tan's sheet said "No
  changes in your sectors.", and `list` had the wreck "outside the sectors". With the corners in
  order, the wreck is in west.

It's rare, since it takes four corners exactly on one line.

### Gaps for the owner to decide
Each was tried, and does what README.md, NOTES.md or a ticket allows. Worst first:

1. **A mistyped `replaces` can hide a warning that hasn't been issued yet.** SG-2/27 says
   `"replaces":"SG-3/27"`, a slip for SG-1/27. When SG-3/27, "Container adrift", is announced,
   `ingest` says "no change, stays canceled" and exits 0. It's on no sheet, and no number is
   missing. README.md speaks of an "older" warning, but a higher serial of the same series and year
   is taken. Two warnings that name each other both vanish. Should a higher serial be refused?
2. **A mistyped revision hides the amendments after it.** After revision 11, a slip for 1, revision
   2, "Adrift", gets "no change, a later revision has been received" and exit 0. The sheet says "No
   changes", and never mentions skipped revisions. A new hazard that's announced by mistake under
   the number of an amended warning is dropped in the same way.
3. **A replaced wreck can still read as "wreck gone".** It's a plain item under CANCELED if its
   replacement is in another sector or has been acknowledged (the open question in NOTES.md). That
   also happens in two ordinary ways. If a warning is reissued twice between an officer's sheets,
   SG-3/27 is under NEW and SG-1/27 under CANCELED, with nothing to link them. And if the
   replacement's amendment arrives first and is acknowledged, the next sheet has just the
   cancellation. Should such an item name its replacement?
4. **A slip in the year of `until` hides a warning.** A replacement with `"until"` in 2026 gets
   "already ended" and exit 0, and still cancels the old warning. Tan's sheet has just the old wreck
   under CANCELED, and `list` has neither.
5. **A replacement that hasn't started cancels the old warning at once.** If "Wreck buoyed" from
   1 March replaces "Wreck unmarked" in January, `list` and a new officer's sheet have only the
   first, marked "not yet started". Nothing says that there's an unmarked wreck today.
6. **A warning more than half the world wide reaches nobody.** A box from 60S to 60N and from 179W
   to 179E is taken the short way round, and so is "outside the sectors". Only 180W to 180E is
   refused.
7. **Restoring an older state.json reuses sheet numbers.** Tan holds sheet 1, and an earlier state
   is restored. Another warning arrives, and someone runs `brief tan`, which issues another sheet 1.
   The command on Tan's copy then acknowledges a warning that Tan hasn't read.

The owner has already accepted these, and they still behave as described: swapped corners that don't
cross drop part of a sector, explaining the gap below a mistyped serial hides later gaps, a sector
misspelled by hand in the state loses its warnings, a dismissed line that's sent again isn't shown
again, and an `ingest` that stops at an unreadable file saves nothing.

### What was tried, with no other bug found
- 400 random watches of 120 steps on the built program, against a separate model of the rules for
  sections, marks, replacements, the next 24 hours, sheet numbers and confirmations. They had
  conflicts, partial acknowledgments, new rosters and a clock that jumped both ways.
- 30,000 small sectors against a separate test for crossing, which found the bug above.
- Odd times, numbers, `replaces` values and repeated fields; control characters, other scripts and
  text that looks like a sheet; bytes that aren't UTF-8, CR LF and byte-order marks.
- A state that's cut short, empty or a link; a sheet and the state fed to `ingest`; a full output
  and a closed input; 60 callers at once, each running `ingest`, `brief` and `setup`.
- test/large.sh, and 20,000 polygons acknowledged by 30 officers. No command timed on that state
  took over 2 s, but it was 350 MB, since each officer keeps a copy of each wording.
- Seven slips planted in a scratch copy, which `stet prove` passed. Among them, `list` acknowledged
  a sheet, `dismiss` explained a number, and `account` widened its range. README.md said that those
  three were ruled out by proof, and is corrected in the next commit.

## 2027-01-07, second review, at b77265a

The code hasn't changed since the review above, so its bug and gaps still stand.

### Bugs
**1. The command at the foot of a sheet fails if the folder's name isn't UTF-8.** Here it's "café"
in Latin-1:

    export NAVWARN_DATA=$(printf 'caf\351')
    navwarn setup examples/roster.json
    navwarn ingest examples/morning.jsonl
    sh -c "$(navwarn brief tan | sed -n 's/.*it with: //p')"

- **Right answer:** "tan, sheet 1: acknowledged SG-1/27, SG-5/27." NOTES.md says that the command
  names the folder "as it was given", and `setup`, `ingest` and `brief` all accepted this one.
- **What it did:** the command named another folder, with the bytes F4 8F BB A9 in place of E9. It
  said "nothing is saved in caf…: check --data, or run navwarn setup", and exited 2. With
  `NAVWARN_DATA=-` the printed command exits 2 as well, since `--data=-` is refused.

It's minor and rare. Nothing is lost, and `navwarn ack tan 1` typed by hand works.

### Gaps for the owner to decide
Each was tried with the sectors of examples/roster.json, and breaks no stated rule. Every command
exited 0. Worst first:

1. **A warning's polygon with two corners swapped can miss a sector.** The box 00-50N 103-20E,
   00-50N 103-32E, 01-30N 103-32E, 01-30N 103-20E is in west. With its last two corners swapped,
   `ingest` says "now in force", and it's on nobody's sheet. NOTES.md lets a warning cross itself,
   though a sector may not. Should such a line be refused, so that every officer sees it?
2. **A mistyped cancellation clears a missing number, and hides its warning for good.** With SG-2/27
   missing, cancel it by a slip for SG-1/27. `ingest` says "SG-2/27: canceled" and "No numbers are
   missing." When SG-2/27, "Container adrift", arrives, it stays canceled, as SPEC.md requires.
   Should `ingest` or `missing` point out the cancellation of a warning that hasn't arrived?
3. **A sector may have no officer.** Give Tan only central, and `setup` says "Saved 3 sectors and 2
   officers." A wreck in west is then on no sheet. A roster with no sectors or officers is saved
   too. Should `setup` name a sector that nobody watches?
4. **A dropped digit moves a warning out of the sectors.** `01-11N 13-40E`, a slip for 103-40E, is
   read as 013-40E and gets "now in force". Only `list` says that it's outside the sectors. S for N
   goes the same way. Should `ingest` say when a warning touches no sector?
5. **A sheet's command can acknowledge another folder's sheet.** With the default folder, it's just
   `navwarn ack tan 1`. Taken from a sheet printed in drill/ and run in live/, it acknowledged the
   live sheet 1, which had a different warning. Should it always give the folder's whole path?
6. **A conflict hides a temporary warning's start and end.** Firing in west from 06:00 to 09:00 is
   announced under the number of an unlit buoy in east, which has no times. Tan's sheet has both
   wordings, but nothing under the next 24 hours, and no STARTED or ENDED follows. The owner chose
   the earliest start and latest end. Should the next 24 hours give each wording's own times?
7. **A new officer inherits a namesake's acknowledgments.** Tan acknowledges a wreck and leaves the
   roster. Another "tan" joins later, and their first sheet says "No changes in your sectors."

### What was tried, with no other bug found
- 160 random states written by builds of four earlier commits. Today's program gave the same lists
  and sheets, and each earlier build refused a state that today's had saved.
- 1,727 edits of one field of a state, each under four commands. None panicked, and no refused
  command changed the file.
- 80 runs of `ingest` sent a signal at a random moment, a limit on file size, and a closed or full
  standard error. Each saved all or nothing. A suspended run holds up other writers, who are told
  why after 10 s, but not `list`. The state keeps its permissions under a strict umask.
- 36,525 positions and times, one for each day of 2000 to 2099, read, saved and listed against known
  answers, with points 0.0001 minutes either side of a boundary. Also the largest serial and
  revision, and a local time zone.
- Bulletins in UTF-16, in an array, spread over lines, run together, nested a million deep, and from
  pipes. Rosters with repeated names. Odd command lines, and the printed command for 22 odd folder
  names, which found the bug above.
- A 10 MB text, a warning with 200,000 corners, 20,000 conflicting wordings and 5,000 explanations:
  about 2 s at most. `setup` took 2 s for a sector with 20,000 corners, and 55 s for 100,000, which
  is far more than a watch sector needs.
