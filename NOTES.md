# Notes

## Open questions
- **Is a wafer "clean" for a suspect that it only met after its inspection?** SPEC.md doesn't say.
  That inspection says nothing of the suspect, so here the wafer is uninspected for it, and may be
  suggested for another look.
- **Is a wafer "damaged" for a suspect that can't have scratched it,** because it was already
  scratched, or was still found clean afterward? The three counts have to add up, so it is. But it
  isn't `implicated`, and only those wafers raise a suspect's score.
- **Does handling take time?** Here it happens at one instant. If wafers join a lot while it sits in
  a carrier, the factory has to record that carrier again.
- **What does "touched" mean when an engineer asks about one period?** Only that period's handling
  counts, for the counts and the suggestions alike. So a suggested wafer may have met the other
  suspect outside it. With no period, everything counts.

## Rules that must always hold
1. A wafer inherits the handling that happened to a lot while it belonged to that lot, and no other.
2. A wafer is never in two lots at once.
3. Each suspect's damaged, clean and uninspected counts add up to the distinct wafers it touched.
4. A wafer suggested for inspection passed through exactly one of the top two suspects, and nobody
   has inspected it since.
5. Nothing is blamed for a scratch that was found before it touched the wafer, or cleared by an
   inspection that came before it touched the wafer.
6. A suspect never ranks below one that explains no more of the damage and passed more clean wafers.
7. A report is saved whole or not at all, and sending it again doesn't count it twice.

## Other rules
- Handling at the very moment of a move belongs to the lot that the wafer joins.
- Handling at the very moment of an inspection counts as before it.
- A scratch stands until its report is withdrawn. A clean result at the same time or later is taken
  for a miss.
- One clean result after a suspect had the wafer makes it clean for that suspect, even if the suspect
  handles it again later.
- Inspections count whenever they happened, even outside the period that's asked about.
- Suspects with equal scores are ordered by most implicated wafers, then carriers first, then name.
- A third suspect weighs against a suggestion by its score, if that's above 0 and the wafer is
  uninspected for it too. Equal suggestions are ordered by name. There are none unless there are two
  suspects.
- Names are compared exactly, and a wafer keeps its name for life. One has 1 to 100 characters, with
  no control character and no space at either end. A carrier and a station may share a name.
- A report's time is from 1970 until five minutes from now.
- Handling is refused for a lot that has never had a wafer, and an inspection for a wafer that has
  never been in a lot. Handling of a lot that was empty at the time is kept, and touches nothing.
- A wafer that has left may arrive again, and an emptied lot may be filled again.
- Withdrawing a move leaves handling and inspections as they are, so they apply to the corrected move.
- An analysis gets 503 if it waits a minute for its turn, and 504 after two minutes in all.
