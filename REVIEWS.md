# Reviews

## 2027-01-08, after undoing a sale (5629ab5)

### Bugs
1. **A shop with very many sheets can't report a theft, and its stolen codes go on working.** Staff issue
   one shop 250,000 sheets of one voucher each. The shop sends `POST /shops/:shop/thefts`.
   - Right answer: 201, with `canceled` 250000. SPEC.md says that a report cancels the unsold codes, and
     nothing limits a shop's sheets. README.md gives timings for a shop with 200,000.
   - What it did: 422 `over_cpu`, "nothing was saved, so ask for less at once", on all six tries, by the
     shop and by staff, on an idle server with four cores. A report can't ask for less (rule 12). One of
     the stolen codes then started a pass, and the shop was credited with the sale.
   - With 200,000 sheets, one of three reports was refused. With 100,000, it took 0.6 s and succeeded. So
     only a very large shop would meet this.
2. **A 21st login doesn't always end the oldest one** (minor). Log a gateway in 20 times, wait 65 s, send
   a request with the first token, and log in again.
   - Right answer, by NOTES.md ("one more ends the oldest"): the first token gets 401.
   - What it did: the first still works, and the second, which had been idle longest, gets 401. That suits
     a gateway, so it may be NOTES.md that should change.

### For the owner to decide
Each of these follows the written rules, and was seen to happen. Each could hurt someone.
1. **A shop can make another shop pay for its sales.** The shop njeri sells three vouchers at 2000 and
   records them. It undoes all three, and passes the sheet to otieno, which isn't asked. The customers
   enter their codes. Now otieno has `unbilled` 6000 for paper that it never held, and njeri keeps the
   cash. Even staff can't put it right, since an undo gets 409 `activated`. Never recording the sales
   would do the same. Should a shop have to accept a sheet?
2. **A customer can lose a voucher that was recorded as sold.** A shop, or a thief with its login, undoes
   the sale and reports a theft. The code gets 409 `canceled` for good, and the shop isn't billed for it.
3. **A mistaken sale can't be undone once it's on a statement** (409 `billed`), though the ticket says
   there's no time limit. The shop owes for a voucher that's still in its drawer.
4. **Nor can it be undone after a theft report** (409 `stolen`). The thief can use that code, and the shop
   pays for it. NOTES.md already asks about 2, 3 and 4.
5. **A second voucher on the same phone doesn't add time.** Two one-minute codes that were entered together
   both ran out after one minute. A customer who tops up early loses the overlap, with no warning.
6. **A pass that runs out during an outage is of no use until the outage's end is reported.** Its code
   gets 409 `expired`, even at a mast that's working.
7. **Anyone who has seen a code can stop its customer entering it for an hour.** Entries at a mast that
   doesn't exist are refused, but count toward the 120 an hour. The customer then gets 429.

### What was tried, and held
All of it was against the built server. Nothing was tried with the clock set back, or with a full disk.
- 21,000 random sales, undos, activations, handovers, prices, thefts and statements, against a separate
  model that bills voucher by voucher. Each run began on the build from before undoing, and had kills.
- Undos racing sales, entries, statements and a theft report, with a kill partway. No accepted entry was
  lost, and the lines billed exactly the vouchers that were sold.
- Overlapping, late and open outages, expired passes, Nairobi's offset, a leap second, the year 0, and 90
  days to the second. An outage took 2 s for 130,000 passes of 30 days, and 0.8 s for 10,000 of 366 days.
- Strangers and wrong roles, odd voucher numbers, bodies, queries, cursors, names and typed codes, and
  repeated idempotency keys. One shop's flood of keys got 429 after 100,000, and others carried on.
- A register that's out of memory. Six of seven theft reports went through. The other got 507, on a 96 MB
  server that staff had just filled.
- A second server on the same data refuses to start. With its data file cut short by hand, the server
  starts without the later records, and says so only in its log. That's the store's way of starting.

## 2027-01-08, a second look at the same code (2f61e18)

### Bugs
None that's new. The code hasn't changed, so the two above are still open.

### For the owner to decide
Each of these follows the written rules, and was seen to happen. The owner has accepted the rules behind
1, 4 and 5, but perhaps not these results.
1. **A thief with the shop's phone can make its theft report cancel nothing.** He records all ten vouchers
   of a stolen sheet as sold. The report gets 201 with `canceled` 0, his codes work, and the shop has
   `unbilled` 20000. Staff's undo gets 409 `stolen`. Staff would have to undo the sales before the report,
   and nothing tells them so.
2. **One mistyped month refunds a mast's customers for good.** An outage whose start was a month early gave
   20 used-up day passes their whole day back. Ending a forgotten second report of an outage with `{}`, a
   week later, repaid a pass that began after the mast was mended. A technician also renewed a day pass
   three days running by false reports. Should a long outage need staff to confirm it?
3. **Disabling a staff account leaves its holder two ways to do harm.** A code that he had read still
   started a pass, and its shop was charged 2000. Neither the register nor its default log says who read a
   sheet's codes. He also logged in as a shop whose first password he had chosen, and canceled its stock.
4. **A clock that's wrong for one minute has lasting effects.**
   - A year ahead: a one-hour voucher that was entered then still had its whole hour, and was let on, 300
     days later. No route can stop it. A login that was used in that minute ended for good.
   - Three hours behind: a one-hour voucher that was entered then expired as the clock was put right.
     NOTES.md doesn't cover this. An outage for the real minute repaid nothing. One for the three hours
     repaid it, and also refunded another customer's whole pass.
   - A day ahead: NOTES.md's cure repaid the overcharged pass its day. It also gave 50 minutes to a pass that
     had lost one, since it repays everyone at the mast.
5. **Someone who has seen a code can keep its pass.** He enters a 30-day code on his own device 4,999 times,
   in two days. Its customer then gets 409 `too_many_moves`, and the gateway lets on only him, with 28 days
   left. No route lets staff move it back.
6. **A gateway gets 401 thirty days after its login, even while it's in use.** Unless it logs in again by
   itself, it can't check any customer. NOTES.md says so, but README.md's advice on gateways doesn't.

### What was tried, and held
Whatever needed the clock moved, days to pass or a full disk ran in uncommitted scenes, including 2 and 4
to 6 above. The rest was against the built server.
- Upgrades from three builds from before prices (3daee80, e16223d, 2f8d2c4), directly and in turn, with passes
  running. Some 2,000 entries and outages matched a separate second-by-second model, as did the gateway's
  answers for devices with several passes. The old sales were then priced, undone and billed correctly.
- Sales, undos, a theft report and a statement, after a restart with the clock two days back.
- A full disk, and a limit on the data file's size that was reached among 50,000 entries. Writes got 507 and
  changed nothing, reads went on, and no accepted entry was lost. Theft reports got 507 too, but neither
  setup lets the store use its reserve of space. A disk that's really full wasn't tried.
- 18 kills during or just after an outage's repayment of 300,000 passes. Each was saved whole or not at all,
  and a retry with the same idempotency key repaid it once.
- Outages on a 256 MB server. One for 60,000 passes was repaid. Those for 100,000 or more got 507 and changed
  nothing, as README.md warns. The gateway was answered throughout, and a full register restarted.
- 3,000 entries that waited behind a large outage, while the gateway's answers took at most 0.05 s. Floods
  of outage reports and balances didn't stop a theft report, and wrong passwords delayed a login by 5 s.
- 250 shops with 2,000 sheets each, at the highest price. All balances took 1.1 s, and were right and in order.
- Races: one receipt for 250 shops, 20 devices for one code, and 5,100 records for each daily allowance.
- Misspelled and repeated fields, prices with a point, a reused key on logins and passwords, and staff or an
  admin disabling or resetting themselves. A search of the log for codes, a token and a password found none.
