# Notes

## Open questions about the spec
None.

## Rules that must always hold
1. A canceled warning stays canceled, even if its original or an amendment arrives later.
2. The warnings in force, and their wording, depend only on which bulletins have arrived and on this
   run's time. They don't depend on the bulletins' order, on repeats, or on the times that earlier
   runs had, so time alone never ends a warning for good.
3. `replaces` leaves the same warnings in force, and the same numbers missing, as a separate
   cancellation would.
4. No announcement cancels a later number of its own series.
5. No boundary that crosses itself is taken in, for a sector or a warning.
6. Every skipped serial number is listed until it's accounted for.
7. A warning that touches my sector is on every sheet of mine until I acknowledge its current
   wording.
8. If I acknowledged a warning as not yet started, I'm told when it has started, unless it's gone by
   then.
9. If I was told of a warning, I'm told when it ends, is canceled or leaves my sectors, on every
   sheet until I acknowledge that.
10. I only ever acknowledge what my own sheet said, however much time has passed since, and never a
    wording or a cancellation that came in after it.
11. A sheet says that one warning replaces another only if an announcement said so, and never has a
    replaced warning under CANCELED without its replacement's number.
12. Every line that `ingest` refused is on every officer's sheet until someone dismisses it. An
    `ingest` that can't read one of its files saves nothing at all, and so doesn't count.
13. Dismissing changes no warning, missing number or acknowledgment.
14. Only `setup` changes the sectors or who watches them.
15. Nothing that was saved is lost to a crash, or to a colleague's command at the same moment.

## Other rules

### Bulletins
- An amendment that arrives before its original is in force at once.
- If two bulletins give one revision different words, areas or times, both stand, and are shown as a
  conflict, in the order of their arrival, until a higher revision settles it. The warning touches a
  sector if any of them does, and runs from their earliest start to their latest end, with any gap
  between them. The next 24 hours give those two times, each with the text of every wording, even if
  the texts are the same.
- An announcement cancels the warning that it replaces even if it's itself a repeat, overtaken,
  canceled or ended. So two of different series that name each other are both canceled.
- Years run from 00 to 99, so a warning of 00 can't replace one of 99 in its series.

### Refused lines
- A bulletin with an unknown field is refused, and so is one whose area has more than one field. The
  reason names the first of those in the line, ahead of any other fault, so long as the line is JSON
  and has one valid action. A field of another kind of bulletin counts as unknown, such as a
  cancellation's `from`, but a misplaced `replaces` has a reason of its own.
- A `from`, `until` or `replaces` of `null` is refused.
- A refused line is saved without the ASCII space around it, and with the first reason reported.
  It's a repeat only if its bytes are the same, so two lines may print alike.
- `dismiss` takes a range with 0 in it as malformed, as `account` does.

### Missing numbers
- Each series counts from 1 every year, so a center that starts in mid-year sees the earlier numbers
  as missing until it takes them in or explains them. A lost number can't be noticed until a higher
  one of its year arrives, and a lost amendment or cancellation can't be noticed at all.
- An explanation never hides a warning that arrives later. `missing` shows a reason against just the
  numbers that it cleared and that still have no bulletin, and leaves out one that has none left.

### Areas
- A boundary counts as touching, so a warning on the line between two sectors is in both.
- A polygon that reaches across both the prime meridian and the 180th is refused, and so is a
  bulletin's that has an edge from 180-00W to 180-00E, or back.
- A boundary crosses itself even if it does so exactly at a corner, or goes back and forth along its
  own path before it leaves on the other side. So an island has to be circled the opposite way to
  the boundary around it, and a cable whose route crosses itself is refused.
- A boundary that just goes round the same path again doesn't cross itself. Water that a polygon
  circles twice is inside it.

### Times
- `--now` takes just the times that a bulletin may have. Without it, the clock is read once, as the
  run begins.
- `ingest` says "already ended" of a warning as that line left it, even if a later line extends it.
- An officer who has acknowledged a warning's end hears no more of it while it stays ended, even if
  it's canceled, replaced or reworded. If an amendment or a conflicting wording extends it, it's NEW
  to them.
- When a run's time is earlier again, a warning that was waiting under STARTED or ENDED, and is
  again just as the officer acknowledged it, is NEW.

### Sheets
- A warning whose acknowledged wording has changed is AMENDED, whatever the time. Every higher
  revision is such a change, even if its words and area are the same.
- No item under CANCELED, ENDED or NO LONGER IN YOUR SECTORS is marked as not yet started.
- A warning that's announced and then canceled or ended between an officer's sheets is on neither.
- Replacing doesn't carry along a chain. If SG-3/27 replaces SG-2/27, which replaced SG-1/27, an
  officer who only knew of SG-1/27 gets it under CANCELED, as replaced by SG-2/27.
- "Replaced by" lists numbers by series, then year, then serial.
- Once a cancellation is acknowledged, alone or with one replacement, no replacement shows it.
- A sheet gets a new number just when its items change, and the old number can't then be
  acknowledged. An item has changed if it starts or ends while it's waiting, if it's reworded while
  it's under ENDED, or if it gains a warning that it replaces. Acknowledging part of a sheet, even a
  replaced warning alone, isn't a change. Nor is a difference in "Replaced by", the next 24 hours,
  the missing numbers or the refused lines.
- Each folder numbers its own sheets. So the command at the foot of a sheet or a confirmation names
  the folder, as it was given, if `--data` or `NAVWARN_DATA` chose it. It's always one line for
  `sh`: the folder `-` is written `./-`, and a name that isn't UTF-8 or has control characters is
  written as in `"$(printf 'caf\351')"`.

### Officers and the state
- An officer is known by their exact name, and gets their acknowledgments back if they're taken off
  the roster and put on again. There's no sign-in: anyone who can write the state can acknowledge.
- Only `setup` starts a new state. A state that's damaged is reported, and never overwritten. One
  that's well formed is taken as it stands, even if it was edited by hand, or has a sector, a
  warning or a replacement that `setup` or `ingest` would refuse.
