# Reviews

## 2027-01-08, after undoing a sale (5629ab5)

### Bugs
1. **A shop with very many sheets can't report a theft, and its stolen codes go on working.** Staff issue
   one shop 250,000 sheets of one voucher each. The shop sends `POST /shops/:shop/thefts`.
   - Right answer: 201, with `canceled` 250000. SPEC.md says that a report cancels the unsold codes, and
     nothing limits a shop's sheets. README.md gives timings for a shop with 200,000.
   - What it did: 422 `over_cpu`, "nothing was saved, so ask for less at once", on all six tries, by the
     shop and by staff, on an idle server with four cores. A report can't ask for less (rule 12). One of
     the stolen codes then started a pass, and the shop was credited with the sale.
   - With 200,000 sheets, one of three reports was refused. With 100,000, it took 0.6 s and succeeded. So
     only a very large shop would meet this.
2. **A 21st login doesn't always end the oldest one** (minor). Log a gateway in 20 times, wait 65 s, send
   a request with the first token, and log in again.
   - Right answer, by NOTES.md ("one more ends the oldest"): the first token gets 401.
   - What it did: the first still works, and the second, which had been idle longest, gets 401. That suits
     a gateway, so it may be NOTES.md that should change.

### For the owner to decide
Each of these follows the written rules, and was seen to happen. Each could hurt someone.
1. **A shop can make another shop pay for its sales.** The shop njeri sells three vouchers at 2000 and
   records them. It undoes all three, and passes the sheet to otieno, which isn't asked. The customers
   enter their codes. Now otieno has `unbilled` 6000 for paper that it never held, and njeri keeps the
   cash. Even staff can't put it right, since an undo gets 409 `activated`. Never recording the sales
   would do the same. Should a shop have to accept a sheet?
2. **A customer can lose a voucher that was recorded as sold.** A shop, or a thief with its login, undoes
   the sale and reports a theft. The code gets 409 `canceled` for good, and the shop isn't billed for it.
3. **A mistaken sale can't be undone once it's on a statement** (409 `billed`), though the ticket says
   there's no time limit. The shop owes for a voucher that's still in its drawer.
4. **Nor can it be undone after a theft report** (409 `stolen`). The thief can use that code, and the shop
   pays for it. NOTES.md already asks about 2, 3 and 4.
5. **A second voucher on the same phone doesn't add time.** Two one-minute codes that were entered together
   both ran out after one minute. A customer who tops up early loses the overlap, with no warning.
6. **A pass that runs out during an outage is of no use until the outage's end is reported.** Its code
   gets 409 `expired`, even at a mast that's working.
7. **Anyone who has seen a code can stop its customer entering it for an hour.** Entries at a mast that
   doesn't exist are refused, but count toward the 120 an hour. The customer then gets 429.

### What was tried, and held
All of it was against the built server. Nothing was tried with the clock set back, or with a full disk.
- 21,000 random sales, undos, activations, handovers, prices, thefts and statements, against a separate
  model that bills voucher by voucher. Each run began on the build from before undoing, and had kills.
- Undos racing sales, entries, statements and a theft report, with a kill partway. No accepted entry was
  lost, and the lines billed exactly the vouchers that were sold.
- Overlapping, late and open outages, expired passes, Nairobi's offset, a leap second, the year 0, and 90
  days to the second. An outage took 2 s for 130,000 passes of 30 days, and 0.8 s for 10,000 of 366 days.
- Strangers and wrong roles, odd voucher numbers, bodies, queries, cursors, names and typed codes, and
  repeated idempotency keys. One shop's flood of keys got 429 after 100,000, and others carried on.
- A register that's out of memory. Six of seven theft reports went through. The other got 507, on a 96 MB
  server that staff had just filled.
- A second server on the same data refuses to start. With its data file cut short by hand, the server
  starts without the later records, and says so only in its log. That's the store's way of starting.
