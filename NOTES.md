# Notes
README.md explains the words that are used here, and lists the known limits.

## Rules that must always hold
1. My pass has exactly the time that I paid for. Each minute that an outage on record took from it comes
   back once, however the reports overlap, and even if it has expired since. No minute comes back unless
   the pass was running then at that mast.
2. No single report or ending by a technician repays more than 72 hours of an outage.
3. My voucher works on one device at a time.
4. A slip in typing my code never spends someone else's.
5. An entry at a mast that doesn't exist never keeps me from using my code.
6. Having my code doesn't tell anyone which device I use, or which mast I'm at, over any number of
   requests, apart from what an outage's repayment shows.
7. A theft report never cancels a code that's recorded as sold, even by way of a later undo.
8. A theft report cancels all of my shop's unsold codes, so that none of them can ever be sold or used, or
   else it's refused and cancels none. One that asks for less than the whole stock is refused.
9. An undo never stops or shortens a pass, even if its code is entered at the same moment. No shop can undo
   another shop's sale, and an undo that's refused changes nothing.
10. Only my shop, or staff, can see, sell, pass on or cancel the sheets that it holds, and only staff can
    read their codes. No other shop sees my statements, payments or balance.
11. Each sale that isn't undone is billed once and only once, to the shop that's credited with it, at its
    sheet's price and commission. An unsold or canceled voucher is never billed.
12. My shop owes exactly what's due on its statements, less its payments that aren't voided, and no
    receipt counts twice.
13. The records are true and final. Each handover of a sheet is on its trail, each sale is credited to the
    shop that held it, and each canceled code has that shop's theft report behind it. A price or a statement
    never changes. A sale is removed only by an undo, and the voucher shows who made its latest one, and when.
14. I can disable any account that I can create.
15. An account that isn't staff adds at most 5,000 handovers, 5,000 outage reports and 5,000 theft
    reports that cancel nothing in a day, so that it can't quickly fill the register.
16. A signed-in write with a query changes nothing. Nor does one that takes no body, if it has any but `{}`.

## Other rules
### Sheets, sales and thefts
- A sheet has 1 to 500 vouchers, each of 1 minute to 366 days.
- A handover takes effect at once, without the other shop's consent. A disabled shop can't be given a
  sheet, and a sheet that a theft report covered can't be passed on.
- Activating a code records its sale.
- Recording a sale again changes nothing, and the first shop keeps the credit, unless it was undone.
- A sale that was recorded before undoing existed is told from the billed ones on its sheet by its time.
  If the times leave that in doubt, as after the clock was set back, its undo gets 409 `billed`.
- A theft report covers every sheet that the shop holds at that moment, and can't be withdrawn.

### Passes
- A pass runs by the clock, whether or not it's in use. An unused voucher never expires.
- Whoever has a code counts as its customer. A second device that enters it takes over the pass.
- A pass works only at its mast. So naming a mast that's down, to be repaid, gets a customer no service
  elsewhere.
- A device's id ignores case, but `aa:bb` and `aa-bb` are different devices.

### Entering a code
- A code can be entered 120 times an hour at real masts, counting entries that are refused there, and then
  gets 429. One at any other mast doesn't count, and gets 400 `unknown_mast` even past the limit.
  `mistyped` and `unknown_code` come before that.
- A code's first entry counts as a move, and so does one that's sent again with the same idempotency key.
  Refused entries, inquiries and outages don't. A pass that was saved with no count of moves starts at 0.
- After 5,000 moves, a running pass's code gets 409 `too_many_moves` everywhere, and the pass goes on
  working where it is. A paused pass can be resumed however many moves it has made.
- Once 70% of the server's memory is used, a running pass's code gets 507 everywhere, to keep rule 6. The
  pass goes on working where it is. Other writes that add data, such as starting or resuming a pass, get
  507 from about 75%.

### Outages
- An outage that's in the future, ends before it begins or lasts over 90 days gets 400 `bad_period`. A report
  with no `until` is judged as if it ended now.
- To withdraw a false alarm that has no end yet, end it at its own start.
- Time is counted in whole seconds, so part of a minute is repaid as just that part.
- A technician's 72 hours are counted after each time's fraction of a second is dropped, and apply
  whoever reported the outage's start. `needs_staff` comes after the refusals for the caller, the mast,
  the request's form, `ended` and `bad_period`, and before `daily_limit`.
- A paused pass's time never lapses.
- Repaid time that's lost in another outage is repaid again. Time that's waiting to be used can't be lost.
- If two passes were running on one device, each is repaid.

### Money
- A shop is billed for its sales from a sheet that's priced after it passed the sheet on. Its lines show
  only its own sales.
- A sale at a price of 0 is billed like any other, so a statement can be made while `unbilled` is 0.
- An unpriced sheet's replies leave out `price` and `commission`. A null for either counts as left out.
- A payment's reference is shown as it was typed. `voided_by` is whoever voided it first.
- `stock` includes unpriced sheets, and leaves out canceled vouchers.
- The order of names in `GET /balances` ignores case.

### Accounts and their requests
- Staff can't disable or reset another staff account, but an admin can. An account goes on working when its
  creator is disabled.
- An account has at most 20 logins, and one more ends the one that has gone unused longest, so give each
  gateway its own account. Any gateway may ask about any mast.
- The daily allowance of rule 15 goes by the UTC day, and a record past it gets 429 `daily_limit`. It never
  stops the end of an outage. Staff can act for an account that reaches it.
- A write that rule 16 refuses gets 400, whatever its content type. A `?` with nothing after it isn't a
  query. The refusals for who is calling, a body over 64 KiB and a reused idempotency key come before that,
  except on the routes for accounts, where only those for the caller's own role and the body's size do.
