# navwarn

Keeps the set of navigation warnings in force from bulletins that may arrive in any order, lists the
serial numbers that were skipped, and gives each watch officer a handover sheet of what has changed
in their sectors.

## A day on watch

    stet build -o tmp/navwarn && PATH="$PWD/tmp:$PATH"

    navwarn setup examples/roster.json         # the sectors and officers; run it again to change them
    navwarn ingest examples/morning.jsonl      # take in bulletins (- reads standard input)
    navwarn brief tan                          # print Tan's sheet, which ends with its number
    navwarn ack tan 1                          # Tan acknowledges sheet 1
    navwarn ingest examples/afternoon.jsonl
    navwarn brief tan                          # just the changes: one amended, one canceled
    navwarn ack tan 2 SG-5/27                  # acknowledge only part of a sheet
    navwarn list                               # everything in force
    navwarn list nair                          # everything in force in Nair's sectors
    navwarn missing                            # skipped numbers, as SG-4/27 or SG-3..7/27
    navwarn account SG-4/27 "Never issued"     # explain a number, or a range, that won't arrive

The state is one file in the folder that `--data` or `NAVWARN_DATA` names, or else in
`./navwarn-data`. Officers who share that folder can run commands at the same time.

The exit code is 1 if a bulletin, a roster or a request was refused, 2 for a wrong command line or a
file that can't be read or saved, and 3 if the output was lost after the work was saved.

## Bulletins and the roster

Each line of a bulletin file is one of these. An amendment restates the whole warning, and its
revision counts up from 1.

    {"action":"announce","number":"SG-1/27","text":"Buoy unlit.","area":{"point":"01-11.2N 103-40.55E"}}
    {"action":"amend","number":"SG-1/27","revision":1,"text":"Buoy adrift.","area":{"polygon":["01-11N 103-40E","01-12N 103-40E","01-12N 103-42E"]}}
    {"action":"cancel","number":"SG-1/27"}

A number is a series, a serial and a two-digit year, as in `SG-12/27` or `NAVAREA-XI-3/27`. A
position is in degrees and minutes, with up to four decimal places. A line that can't be read is
reported and left out, and the others are taken in.

[examples/roster.json](examples/roster.json) shows a roster: each sector's corners in order, and
each officer's sectors. [NOTES.md](NOTES.md) has the finer rules, and the open questions.

## What's proved

These hold for the state in memory, for every input. Saving it and printing it are only tested.
- A cancellation cancels its warning, nothing else does, and no later bulletin undoes it.
- A warning's highest revision stands, and any two bulletins leave the same warnings in force, in
  the same words, whichever comes first.
- The missing numbers are exactly those below a known number of their series and year that have
  neither a bulletin nor an explanation. An explanation changes no warning, and can't cover a gap
  that opens later.
- A warning in force that's found to touch an officer's sector is on their sheet unless they've
  acknowledged its current wording. Finding whether it touches is only tested.
- If an officer has a warning on their sheet, or has acknowledged it as in force, their next sheet
  says so if it has been canceled or has left their sectors.
- An acknowledgment needs the number of that officer's latest sheet, which no colleague's has. It
  covers just the chosen items, as that sheet worded them, and changes nothing for a colleague.

## What's only tested

- Whether a point or polygon touches a sector, against a model that uses other methods.
- Reading bulletins and rosters, and printing sheets and lists. Printed sheets are compared with a
  model over thousands of bulletins, briefings and acknowledgments.
- Saving: commands at the same time, and a kill, a power cut or a failing disk at each step.
- Size: each command on 100,000 warnings.
