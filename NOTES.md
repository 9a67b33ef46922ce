# Notes

## Open questions
None.

## Rules that must always hold
1. A wafer inherits the handling that happened to a lot while it belonged to that lot, and no other.
2. A wafer is never in two lots at once.
3. Each suspect's damaged, clean and uninspected counts add up to the distinct wafers it touched.
4. With any period or none, a suggested wafer's whole journey shows the suspect that it tests, and
   never the other of the top two. Nobody has inspected it since that suspect had it in the period.
5. Nothing is blamed for a scratch that was found before it touched the wafer, or cleared by an
   inspection that came before it touched the wafer.
6. A suspect never ranks below one that explains no more of the damage and passed more clean wafers.
7. A report is saved whole or not at all, and sending it again doesn't count it twice.
8. Handling outside a period changes none of that period's counts, scores or ranks, and no amount of
   it gets the period refused. Nor do wafers that were only in the period's lots at other times.
9. No amount of handling that a wafer didn't inherit gets its journey refused.
10. Reports that share records, in whatever order, don't deadlock.
11. `/exposure` names every at-risk wafer exactly once, in `hold` or `recall`, and names no other wafer
    there. Its answer is complete, or refused.
12. Its `damaged`, `cleared` and `at_risk` add up to `touched`, and `touched` and `damaged` agree with
    `/suspects` for that equipment and period.
13. Only the equipment's own handling in the period, and the moves and inspections of the wafers that
    it then touched, count toward the limits of `/exposure`.
14. Equipment with no handling record at any time gets 404 from `/exposure`, and never an all-clear.
15. A whole-lot report that's accepted takes every wafer that was in the lot at its time, going by the
    moves reported so far, and no other. Its reply names exactly those.
16. Journeys, rankings and exposures are then just as if it had listed those wafers.
17. Sending a whole-lot report again, while any of its moves stands, changes nothing.
18. A wafer that suspects touched isn't in the clean total if it was only inspected before the first of
    them had it.
19. A question or withdrawal is never carried out with part of its query ignored.
20. Each wafer in `damaged` has either the lot that it's in or its latest departure, and never both.

## Other rules
- A wafer that was only inspected before it met a suspect is uninspected for that suspect, and may be
  suggested for another look.
- A scratched wafer is damaged for all that touched it, but implicates only what could have scratched
  it.
- Handling happens at one instant. If wafers join a lot while it sits in a carrier, the factory has
  to record that carrier again.
- Handling at the very moment of a move belongs to the lot that the wafer joins.
- Handling at the very moment of an inspection counts as before it.
- A scratch stands until its report is withdrawn. A clean result at the same time or later is taken
  for a miss.
- One clean result after a suspect had the wafer makes it clean for that suspect, even if the suspect
  handles it again later. But `/exposure` only clears a wafer that was found clean at or after the
  last time that the equipment had it in the period.
- Inspections count whenever they happened, even outside the period that's asked about.
- An inspection may be dated before its wafer arrived, as for an incoming check. So a scratch with a
  mistyped year counts as damage, and implicates nothing.
- Only a period's own handling decides which wafers can test a suspect, and how much a third suspect
  weighs. But meeting the other of the top two at any time rules a wafer out, even if it was found
  clean in between.
- Suspects with equal scores are ordered by most implicated wafers, then carriers first, then name.
- A third suspect weighs against a suggestion by its score, if that's above 0 and the wafer is
  uninspected for it too. Equal suggestions are ordered by name. There are none unless there are two
  suspects.
- Names are compared exactly, and a wafer keeps its name for life. One has 1 to 100 characters, with
  no control character, and no space or format character at either end. If one was already saved with a
  format character there, or a space from outside ASCII, it's only refused in an arrival, as a move's
  `to` and as new handling's `name`. A carrier and a station may share a name.
- A report's time is from 1970 until five minutes from now, and is kept to the microsecond.
- Handling is refused for a lot that has never had a wafer, and an inspection for a wafer that has
  never been in a lot. Handling of a lot that was empty at the time is kept, and touches nothing.
- An arrival, move or departure gets 409 if one of its wafers has already made it, between the same
  lots at the same time, even if it really went back in between. A retry under the same
  `idempotency-key` gets the first reply instead, even if some of its moves have been withdrawn.
- A whole-lot report's 409s name no `field`. A key that was used for another request gets 409
  `key_reused` before the report is looked at, even if it's a repeat.
- Whole-lot moves that were saved before the `add_move_whole_lot` migration count as listed ones.
- A whole-lot report is saved as its wafers' moves. A wafer that's later reported to have been in the
  lot at that time stays there, until another report takes it.
- A query's first unknown field is the one that's named, ahead of any that's missing or wrong, and even
  if it has no value. A value with no name gets 400 with no `field`. An empty `from` or `to` is the same
  as leaving it out. A POST's query isn't read.
- A null for `wafers` or `whole_lot` gets 400, and isn't the same as leaving it out.
- A wafer that has left may arrive again, and an emptied lot may be filled again.
- Withdrawing a move leaves handling and inspections as they are, so they apply to the corrected move.
- Where a wafer is now, and so a lot's `size`, goes by its latest move, whatever period is asked about,
  and even if that move is dated a few minutes ahead.
- A departure doesn't say whether a wafer was shipped or scrapped, so `recall` has both.
- Names are ordered by their UTF-8 bytes, so `Z` is before `a`, and `w10` is before `w2`.
- Equipment that only handled empty lots is known, and has no `days`. Once all its records are
  withdrawn, it's unknown again.
- `/suspects` and `/exposure` are analyses, and share the same turns. One gets 503 if it waits a minute
  for its turn, 504 after two minutes in all, and 507 if it needs more than 1 GB.
- The admin's own account, which is number 1, may have a second token. Asking for one doesn't end
  ADMIN_TOKEN, and changing ADMIN_TOKEN doesn't end it.
