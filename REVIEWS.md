# Reviews

## 2027-01-09, at 27ec402: no bug found

### What was tried, on the built server and Postgres 15
- 400 random histories of 70 steps, against a model written for this review. They had listed and
  whole-lot moves, late reports, withdrawn moves, tied times, and times a microsecond from midnight.
  Each reply, journey's handling, ranking and exposure agreed, with and without a period.
- Odd names (`NULL`, quotes, braces, 100 four-byte characters), odd times (nanoseconds, offsets, a
  leap second, periods from year 0 or to 9999), malformed `whole_lot`, and the largest move and
  handling batch.
- Every route with no token, a wrong one and each role. A replaced token, and another caller's key.
- 150 races of five reports on one lot, and 32 senders with lots of 1,000. None got a 5xx. The server
  was killed during 60 whole-lot shipments, and after retries with their keys each wafer had left once.
- 109,000 wafers with 900,000 handling records, lots reused by 250,000 wafers, and a lot of 25,000
  that was handled hourly for a year, also just after bulk loads. No analysis took 4 seconds.

### For the owner to decide
Each of these was seen, and could hurt a user. NOTES.md gives 1 to 6 as intended. In 1 to 5, a1 and
a2 start in lot A, and b1 in B.

1. **A whole-lot report that's sent again can move other wafers.** Swap two lots with whole-lot moves,
   all at 10:00: A to T, B to A, and T to B. Send the first again, with no key. It gets 200, and moves
   b1 to T, where it never was. A repeat also undoes a correction: ship A whole, withdraw a2's
   departure, and send the shipment again. a2 goes from `hold` back to `recall`. With its key, the
   repeat changes nothing, but `stet doc IDEMPOTENCY` says that a key only lasts a day, which neither
   README.md nor NOTES.md mentions. Should a second, identical whole-lot report be refused?
2. **A merge that's reported after the shipment leaves a shipped wafer in `hold`.** Station S handles A
   at 11:00. Ship A whole at 12:00, and then report that B merged into A at 10:00. Both get 200. S's
   exposure has b1 in `hold`, and not `recall`, with no warning. That follows the ticket, but is the
   harm that it set out to end. Sending the shipment again takes b1, so decide this together with 1.
3. **A scratch with a mistyped year blames nothing.** S handles A at 09:00, and a1 is reported as
   scratched a year before it arrived. That gets 200, and `/suspects` has one damaged wafer and no
   suspect. Should an inspection that long before the arrival be refused?
4. **Handling of an empty lot gives an all-clear.** S's only record is of A at 07:00, before the wafers
   arrive at 08:00. It gets 200, and so does S's exposure, with nothing touched. A slow clock would do
   that, or a carrier that was recorded just before it was loaded. Should either reply warn of it?
5. **One clean result covers a suspect's later handling too.** S handles A at 09:00 and 11:00. a1 is
   clean at 10:00, and a2 is scratched at 12:00. `/suspects` counts a1 as clean, which takes S's score
   from 1 to 0, while `/exposure` has a1 at risk. Equipment that went bad partway may rank too low.
6. **Changing ADMIN_TOKEN doesn't lock out its last holder.** A token from `POST /accounts/1/token`
   still added a staff account after the change. Should the change end that token?
7. **Two slips pass unnoticed.** A misspelled query field, such as `form=` for `from=`, is ignored, so
   the answer is for all time. And a name may end in the invisible U+2060, though not in U+00A0, so
   handling that's reported under S with that ending is missing from S's exposure.

## 2027-01-09, at f4ab7c6: a second review, and no bug found

### What was tried, on the built server and Postgres 15
- Three copies started at once on one empty schema. Ten callers sent them 48,000 moves, whole-lot moves,
  withdrawals and exposures for the same 12 wafers, while the database's connections were cut 12 times.
  With retries under their keys, the journeys had just the accepted moves, and no hold list lost a wafer.
- 100 seconds of reports during two long analyses, with 10,000-record batches and shipments of a lot that
  300,000 wafers had used. None failed. Analyses whose callers hung up gave back their turns.
- Both scripts in slow/, which pass, and a million wafers with names of up to 36 characters. No analysis of
  those took 35 seconds, or got 507.
- Slow query plans: 44 factories of different shapes, one of three million handling records, and eight new
  installations that were backfilled through the API and asked at once. See 15.
- Repeated and misspelled JSON fields, bad UTF-8, empty and repeated query fields, odd account names and
  ids, and keys that were reused or sent again after a withdrawal.

### For the owner to decide
Each of these was seen, and could hurt a user. The numbers go on from the first review's. 8 to 13 follow
README.md and NOTES.md. In 9 to 13, a1 and a2 start in lot A, and b1 in B.

8. **A routine early inspection can put a station that every wafer passes at the top.** A has 25 wafers and
   B has 75. Carrier BAD handles A at 11:00, and station PACK handles both at 12:00. At 13:00, four of A
   and one of B are scratched, and ten of B are clean. BAD scores 0.8 and PACK 0. Now report that all 100
   were clean at 10:00, before either had them. PACK comes first with 0.89, though neither one's counts
   changed, since its ten clean wafers are now a share of 95. Should a wafer that's uninspected for a
   suspect be left out of that share?
9. **A batch that's sent again brings back a withdrawn record.** S handles A at 09:00, and one batch has a1
   and a2 clean at 10:00. Withdraw a1's result, and a1 is in `hold`. Send the batch again with no key, and
   `hold` is empty. The only sign is `"added":1`. It's like 1, but README.md only suggests a key for moves.
   Should a withdrawal be remembered?
10. **A tool that's recorded at the moment of a move misses the wafers that it moved.** Sorter SORT handles
    A at 10:00, as a1 is split off to A.1, and a1 is scratched at 11:00. There's no suspect, and SORT's
    exposure has just a2. If PACK handles B at the moment that B ships, its exposure has nothing touched
    and nothing to recall. A factory that stamps both records with one time would meet this daily.
11. **Wafers that join a lot in its carrier aren't put at risk.** Carrier C handles A at 09:00, and B
    merges into A at 10:00. C's exposure leaves out b1, unless the factory records C again.
12. **One missed scratch, or a repaired one, clears the equipment at fault.** S handles A at 09:00, and a1
    is passed as clean at 10:00 and found scratched at 11:00. S isn't a suspect. Nor is it if a1 was
    scratched, repolished and found clean before S had it, and scratched again afterward.
13. **Some wafers that need action are in neither `hold` nor `recall`.** One that's found scratched after
    it shipped is only in `damaged`, with no lot or time of departure. And if S handles A at 09:00 and
    11:00, with clean results at 10:00, its exposure up to 10:30 clears both wafers, with no sign that S
    had them again.
14. **Large lots make `/suspects` slow, well inside its limits.** With a million handling records, it took
    6 seconds for lots of 25, 19 for lots of 100, and 72 for lots of 400. 900 lots of 1,000, each handled
    1,000 times, got 504. README.md only gives the first figure. Are lots ever that large?
15. **A one-day `/suspects` can get 504 while Postgres's statistics are out of date.** That happened twice,
    after the tables grew from 50 wafers to 75,000 under a running server, where the same question
    otherwise takes half a second. I had emptied the tables by hand and turned autovacuum off. With it on,
    and through the API alone, I couldn't bring it about, so it isn't counted as a bug.
