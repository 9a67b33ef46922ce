# Notes

## Open questions
None.

## Rules that must always hold
1. A wafer inherits the handling that happened to a lot while it belonged to that lot, and no other.
   It's never in two lots at once.
2. A wafer counts once. A suspect's damaged, clean and uninspected counts add up to the distinct wafers
   that it touched, and so do an exposure's damaged, cleared and at-risk counts. For the same equipment
   and period, the two answers agree on `touched` and `damaged`.
3. An inspection says nothing about later handling. Nothing is blamed for a scratch that was found
   before it touched the wafer, or cleared by an inspection that came before. A wafer that suspects
   touched isn't in the clean total if it was only inspected before the first of them had it.
4. A suspect never ranks below one that explains no more of the damage and passed more clean wafers.
5. With any period or none, a suggested wafer's whole journey shows the suspect that it tests, and
   never the other of the top two. Nobody has inspected it since that suspect had it in the period.
6. An exposure is complete, or refused. It names every at-risk wafer exactly once, in `hold` or
   `recall`, and no other wafer there. Each wafer in `damaged` has either the lot that it's in or its
   latest departure, and never both. Equipment with no handling record gets 404, and never an all-clear.
7. Records that a question isn't about never get it refused, and handling outside a period changes none
   of that period's counts, scores or ranks.
   - `/suspects` is about the period's handling, and the wafers that were in those lots in the period.
   - `/exposure` is about the equipment's own handling in the period, and the wafers that it then touched.
   - `/journey` is about the handling that the wafer inherited.
8. A report is saved whole or not at all, and sending it again doesn't count it twice. For a whole-lot
   report, a second copy changes nothing while any of its moves stands.
9. A whole-lot report that's accepted takes every wafer that was in the lot at its time, going by the
   moves reported so far, and no other. Its reply names exactly those, and journeys, rankings and
   exposures are then just as if it had listed them.
10. Reports that share records, in whatever order, don't deadlock.
11. A question or withdrawal is never carried out with part of its query ignored.

## Other rules

### Reports
- A report's time is from 1970 until five minutes from now, and is kept to the microsecond.
- Handling is refused for a lot that has never had a wafer, and an inspection for a wafer that has
  never been in a lot.
- An inspection may be dated before its wafer arrived, as for an incoming check. A scratch from then
  counts as damage, and implicates nothing.
- A wafer that has left may arrive again, and an emptied lot may be filled again.
- An arrival, move or departure gets 409 if one of its wafers has already made it, between the same
  lots at the same time, even if it really went back in between.
- Withdrawing a move leaves handling and inspections in place, so they apply to the corrected move.
- A whole-lot report's 409s name no `field`.
- Whole-lot moves that were saved before the `add_move_whole_lot` migration count as listed ones.

### Requests
- A retry under the same `idempotency-key` gets the first reply even if some of its moves have been
  withdrawn. A key that was used for another request gets 409 `key_reused` before the report is looked
  at, even if it's a repeat.
- A query's first unknown field is the one that's named in `field`, ahead of any that's missing or wrong,
  and even if it has no value. A value with no name gets 400 with no `field`. A POST's query isn't read.
- An empty `from` or `to` in a query is the same as leaving it out. A null for `wafers` or `whole_lot`
  isn't, and gets 400.

### Names
- A wafer keeps its name for life. A carrier and a station may share a name.
- A name has 1 to 100 characters, and no control character.
- A name that was saved with a format character or a non-ASCII space at one end is only refused in an
  arrival, as a move's `to` and as new handling's `name`.
- Names are ordered by their UTF-8 bytes, so `Z` is before `a`, and `w10` is before `w2`.

### Answers
- Handling at the very moment of an inspection counts as before it.
- A scratch stands until its report is withdrawn. A clean result at the same time or later is taken
  for a miss.
- Suspects with equal scores are ordered by most implicated wafers, then carriers first, then name.
- A third suspect weighs against a suggestion by its score, if that's above 0 and the wafer is
  uninspected for it too, going by the period's own handling. Equal suggestions are ordered by name.
  There are none unless there are two suspects.
- Where a wafer is now, and so a lot's `size`, goes by its latest move, whatever period is asked about,
  and even if that move is dated a few minutes ahead.
- A departure doesn't say whether a wafer was shipped or scrapped, so `recall` has both.
- Equipment that only handled empty lots is known, and has no `days`. Once all its records are
  withdrawn, it's unknown again.
