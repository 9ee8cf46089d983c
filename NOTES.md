# Notes

## Open questions about the spec
- **What does a bulletin look like?** The spec gives no format. Here it's a line of JSON, an
  amendment restates the whole warning, and revision numbers put amendments in order. A real feed
  needs converting to that.
- **What accounts for a skipped number?** Here, any bulletin about it, or a recorded explanation,
  such as "never issued". An explanation can't be withdrawn, but it never hides a warning.
- **Which wording is current if two bulletins give one revision different words or areas?** Here
  both are, and both are shown as a conflict until a higher revision settles it.
- **Does a temporary warning lapse by itself?** Here it doesn't. Only a cancellation ends it.

## Rules that must always hold
1. A canceled warning stays canceled, even if its original or an amendment arrives later.
2. The warnings in force, and their wording, don't depend on the order in which bulletins arrive,
   or on how often.
3. Every skipped serial number is listed until it's accounted for.
4. A warning that touches my sector is on every sheet of mine until I acknowledge its current
   wording.
5. I only ever acknowledge what was on my own sheet, and never a wording that came in after it.
6. If I was told of a warning, I'm told when it's canceled or leaves my sectors.
7. Nothing that was saved is lost to a crash, or to a colleague's command at the same moment.
