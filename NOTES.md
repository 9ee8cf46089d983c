# Notes

## Open questions about the spec
None.

## Rules that must always hold
1. A canceled warning stays canceled, even if its original or an amendment arrives later.
2. The warnings in force at a given time, and their wording, don't depend on the order in which
   bulletins arrive, or on how often.
3. Every skipped serial number is listed until it's accounted for.
4. A warning that touches my sector is on every sheet of mine until I acknowledge its current
   wording.
5. I only ever acknowledge what my own sheet said, however much time has passed since, and never a
   wording that came in after it.
6. If I was told of a warning, I'm told when it ends, is canceled or leaves my sectors.
7. Nothing that was saved is lost to a crash, or to a colleague's command at the same moment.
8. Every line that `ingest` refused is on every officer's sheet until someone dismisses it. An
   `ingest` that stops at a file that it can't read saves nothing, and so doesn't count.
9. Dismissing changes no warning, missing number or acknowledgment.
10. Only `setup` changes the sectors or who watches them.
11. Time alone never ends a warning for good. What's in force depends only on the bulletins and this
    run's time, whatever times earlier runs had.
12. If I acknowledged a warning as not yet started, I'm told when it has started, unless it's gone
    by then.
13. `replaces` leaves the same warnings in force, and the same numbers missing, as a separate
    cancellation would.
14. A sheet says that one warning replaces another only if an announcement said so.
15. No announcement cancels a later number of its own series.
16. No boundary that crosses itself is taken in, for a sector or a warning.
17. A replaced warning is never under CANCELED without its replacement's number.

## Other rules
- Each series counts from 1 every year, so a center that starts in mid-year sees the earlier numbers
  as missing until it takes them in or explains them. A lost number can't be noticed until a higher
  one of its year arrives, and a lost amendment or cancellation can't be noticed at all.
- Missing numbers and refused lines are on every officer's sheet. They and the next 24 hours don't
  change its number, and acknowledging doesn't clear them.
- A refused line is saved without the ASCII space around it, and with the first reason reported.
  It's a repeat only if its bytes are the same, so two lines may print alike.
- `dismiss` takes a range with 0 in it as malformed, as `account` does.
- Any bulletin about a skipped number accounts for it, and so does an explanation, which never hides
  a warning. An explanation, a cancellation or a revision number can't be taken back.
- `missing` shows a reason against just the numbers that it cleared, and that still have no
  bulletin. A reason with no such number left isn't shown.
- An amendment that arrives before its original is in force at once.
- Every higher revision needs a new acknowledgment, even if its words and area are the same.
- If two bulletins give one revision different words, areas or times, both stand, and are shown as a
  conflict until a higher revision settles it. The warning touches a sector if any of them does, and
  runs from their earliest start to their latest end, with any gap between them. They're printed in
  the order in which they first arrived.
- A `from` or `until` of `null` is refused, as is a cancellation that has either. `--now` takes just
  the times that a bulletin may have. Without it, the clock is read once, as the run begins.
- `ingest` says "already ended" of a warning as that line left it, even if a later line extends it.
- An officer who has acknowledged a warning's end hears no more of it while it stays ended, even if
  it's canceled, replaced or reworded.
- An amendment or a conflicting wording can extend an ended warning. It's then NEW to anyone who
  acknowledged its end.
- When a run's time is earlier again, a warning that was acknowledged as started or ended, and now
  hasn't, is NEW. So is one that was waiting under STARTED or ENDED, and is again just as the
  officer acknowledged it. One whose acknowledged wording has changed is AMENDED, whatever the time.
- CANCELED comes ahead of ENDED, and ENDED ahead of NO LONGER IN YOUR SECTORS, when several apply.
  None of them marks a warning as not yet started.
- The next 24 hours have one start and one end for a warning whose wordings conflict, each with the
  text of every wording, even if the texts are the same.
- An announcement cancels the warning that it replaces even if it's itself a repeat, overtaken,
  canceled or ended. So two of different series that name each other are both canceled.
  `"replaces": null` is refused.
- Years run from 00 to 99, so a warning of 00 can't replace one of 99 in its series.
- Replacing doesn't carry along a chain. If SG-3/27 replaces SG-2/27, which replaced SG-1/27, an
  officer who only knew of SG-1/27 gets it under CANCELED, as replaced by SG-2/27.
- "Replaced by" lists numbers by series, then year, then serial. It changes neither the sheet's
  number nor what acknowledging covers.
- Once a cancellation is acknowledged, alone or with one replacement, no replacement shows it.
- Acknowledging a replacement covers just the cancellations that the sheet showed with it.
- A boundary counts as touching, so a warning on the line between two sectors is in both.
- A polygon's edges are straight in latitude and longitude, and take the short way round the world.
  One that reaches across both the prime meridian and the 180th is refused, and so is a bulletin's
  that has an edge from 180-00W to 180-00E, or back.
- A boundary crosses itself even if it does so exactly at a corner, or goes back and forth along its
  own path before it leaves on the other side. So an island has to be circled the opposite way to
  the boundary around it, and a cable whose route crosses itself is refused.
- A boundary that just goes round the same path again doesn't cross itself. Water that a polygon
  circles twice is inside it.
- A bulletin with an unknown field is refused, and so is one whose area has more than one field. The
  reason names the first of those in the line, ahead of any other fault, so long as the line is JSON
  and has one valid action. A field of another kind of bulletin counts as unknown, except
  `replaces`.
- If one of its files can't be read, `ingest` saves nothing.
- A warning that's announced and then canceled or ended between an officer's sheets is on neither.
- A sheet gets a new number when its items change, and the old number can't then be acknowledged.
  Printing the same items again keeps the number. An item has changed if it starts or ends while
  it's waiting, if it's reworded while it's under ENDED, or if it gains a warning that it replaces.
  Acknowledging part of a sheet, even a replaced warning alone, keeps the number.
- Each folder numbers its own sheets. So the command at the foot of a sheet or a confirmation names
  the folder, as it was given, if `--data` or `NAVWARN_DATA` chose it. It's always one line for
  `sh`: the folder `-` is written `./-`, and a name that isn't UTF-8 or has control characters is
  written as in `"$(printf 'caf\351')"`.
- Cancellations, ends and warnings that have left an officer's sectors stay on the sheet until
  they're acknowledged too.
- An officer is known by their exact name, and gets their acknowledgments back if they're taken off
  the roster and put on again. There's no sign-in: anyone who can write the state can acknowledge.
- Only `setup` starts a new state. A state that's damaged is reported, and never overwritten. An
  edit by hand is accepted if it's well formed.
- A sector, a warning or a replacement that's already in the state stays as it is, even if it would
  now be refused. A saved line keeps its reason, even if it would now get another.
