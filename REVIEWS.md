# Reviews

## 2027-01-09, at 27ec402: no bug found

### What was tried, on the built server and Postgres 15
- 400 random histories of 70 steps, against a model written for this review. They had listed and
  whole-lot moves, late reports, withdrawn moves, tied times, and times a microsecond from midnight.
  Each reply, journey's handling, ranking and exposure agreed, with and without a period.
- Odd names (`NULL`, quotes, braces, 100 four-byte characters), odd times (nanoseconds, offsets, a
  leap second, periods from year 0 or to 9999), malformed `whole_lot`, and the largest move and
  handling batch.
- Every route with no token, a wrong one and each role. A replaced token, and another caller's key.
- 150 races of five reports on one lot, and 32 senders with lots of 1,000. None got a 5xx. The server
  was killed during 60 whole-lot shipments, and after retries with their keys each wafer had left once.
- 109,000 wafers with 900,000 handling records, lots reused by 250,000 wafers, and a lot of 25,000
  that was handled hourly for a year, also just after bulk loads. No analysis took 4 seconds.

### For the owner to decide
Each of these was seen, and could hurt a user. NOTES.md gives 1 to 6 as intended. In 1 to 5, a1 and
a2 start in lot A, and b1 in B.

1. **A whole-lot report that's sent again can move other wafers.** Swap two lots with whole-lot moves,
   all at 10:00: A to T, B to A, and T to B. Send the first again, with no key. It gets 200, and moves
   b1 to T, where it never was. A repeat also undoes a correction: ship A whole, withdraw a2's
   departure, and send the shipment again. a2 goes from `hold` back to `recall`. With its key, the
   repeat changes nothing, but `stet doc IDEMPOTENCY` says that a key only lasts a day, which neither
   README.md nor NOTES.md mentions. Should a second, identical whole-lot report be refused?
2. **A merge that's reported after the shipment leaves a shipped wafer in `hold`.** Station S handles A
   at 11:00. Ship A whole at 12:00, and then report that B merged into A at 10:00. Both get 200. S's
   exposure has b1 in `hold`, and not `recall`, with no warning. That follows the ticket, but is the
   harm that it set out to end. Sending the shipment again takes b1, so decide this together with 1.
3. **A scratch with a mistyped year blames nothing.** S handles A at 09:00, and a1 is reported as
   scratched a year before it arrived. That gets 200, and `/suspects` has one damaged wafer and no
   suspect. Should an inspection that long before the arrival be refused?
4. **Handling of an empty lot gives an all-clear.** S's only record is of A at 07:00, before the wafers
   arrive at 08:00. It gets 200, and so does S's exposure, with nothing touched. A slow clock would do
   that, or a carrier that was recorded just before it was loaded. Should either reply warn of it?
5. **One clean result covers a suspect's later handling too.** S handles A at 09:00 and 11:00. a1 is
   clean at 10:00, and a2 is scratched at 12:00. `/suspects` counts a1 as clean, which takes S's score
   from 1 to 0, while `/exposure` has a1 at risk. Equipment that went bad partway may rank too low.
6. **Changing ADMIN_TOKEN doesn't lock out its last holder.** A token from `POST /accounts/1/token`
   still added a staff account after the change. Should the change end that token?
7. **Two slips pass unnoticed.** A misspelled query field, such as `form=` for `from=`, is ignored, so
   the answer is for all time. And a name may end in the invisible U+2060, though not in U+00A0, so
   handling that's reported under S with that ending is missing from S's exposure.
