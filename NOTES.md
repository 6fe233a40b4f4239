# Notes

## Open questions
SPEC.md is silent on these. Each has the answer that the program gives today.
- **Can a code be activated if its shop never recorded the sale?** Yes, and that records the sale, so
  a later theft report leaves it alone. A forgetful shop then costs its customer nothing, but a thief
  keeps any code that they activate before the report.
- **What of a code that was sold, but neither recorded nor activated before a theft report?** It's
  canceled with the rest, since nothing tells it from a stolen one. The shop has to replace it.
- **When does an expired pass get to use its repaid time?** When its customer next enters the code.
  The time waits until then, and never lapses. Moving an end that's already past would repay nothing.
- **What happens when a second device enters a running code?** The pass moves there, and the first
  device loses it. Refusing would lock out someone whose phone was lost or changed its address.
- **Is an outage repaid while it's still going on?** No, only once its end is reported. That may turn
  out to be earlier than now, and repaid time is never taken back, even after a mistaken report.
- **May a repayment show where a pass was?** Yes. A code shows how much it was repaid, and a report how
  many passes it extended. So someone who has a code, and knows of an outage or can report one, can
  tell whether the pass was at that mast.
- **Does a customer come before someone else who has their code?** No. Either can move the pass, and use
  up its 120 entries for the hour. The alternative is to let staff replace a code.
- **Is a sale or a handover undone if a thief made it with the shop's login?** No, so those codes escape
  the report. The alternative is a report that gives the time of the theft, which would break rule 4.
- **Is time given back if the server's clock was wrongly set ahead?** No. An outage that's reported
  meanwhile charges the passes that it extends up to the wrong time, so one can lose all that it had left.
  Reporting an outage for that stretch, once it's really past, repays them.
- **Is 5,000 records a day enough for any shop or technician?** It's assumed to be (rule 11). Staff have
  no limit, and can act for one who reaches it.

## Rules that must always hold
1. I get all the time that I paid for: each minute that an outage took comes back, even if my pass
   has expired since.
2. No lost minute is repaid twice, however the reports overlap, and none is repaid unless the pass was
   running then at that mast.
3. My voucher works on one device at a time.
4. A theft report never cancels a code that's recorded as sold.
5. Once my shop reports a theft, none of the unsold codes that it held can ever be sold or used.
6. Only my shop, or staff, can see, sell, pass on or cancel the sheets that it holds, and only staff
   can read their codes.
7. A slip in typing my code never spends someone else's.
8. Having my code doesn't tell anyone which device I use, or which mast I'm at, over any number of
   requests, apart from what an outage's repayment shows.
9. A pass gets no time but what was bought, and what an outage on record took from it.
10. The records are true and final: each move of a sheet is on its trail, each sale is credited to the
    shop that held it, and each canceled code has that shop's theft report behind it.
11. An account that isn't staff adds at most 5,000 handovers, 5,000 outage reports and 5,000 theft
    reports that cancel nothing in a day, so that it can't quickly fill the register.
12. A theft report that's refused cancels nothing, and one that asks for less than the whole stock is
    refused.
13. I can disable any account that I can create.

## Other rules
- A pass runs by the clock from when its code is first entered, whether or not it's in use. An unused
  voucher never expires.
- A pass is at the mast where its code was last entered, and works only there. So naming a mast that's
  down, to be repaid, gets a customer no service elsewhere.
- Time is counted in whole seconds, so part of a minute is repaid as just that part.
- Repaid time that's lost in another outage is repaid again. Time that's waiting to be used can't be lost.
- If the server's clock is set back past a code's last entry or repayment, its pass runs free until then.
- Two passes on one device run side by side, and each is repaid.
- A device's id ignores case, but `aa:bb` and `aa-bb` are different devices.
- A handover takes effect at once, without the other shop's consent. A disabled shop can't be given a
  sheet, and a sheet that a theft report covered can't be passed on.
- A theft report covers every sheet that the shop holds at that moment, and can't be withdrawn.
- A theft report with a query, or any body but an empty JSON object, gets 400, whatever its content type.
  The refusals for who is calling, a body over 64 KiB and a reused idempotency key come before that.
- Recording a sale again changes nothing, and the first shop keeps the credit.
- Staff can't disable or reset another staff account, but an admin can. Staff choose an account's first
  password and can reset it, so they could act under its name. An account stays when its creator is
  disabled.
- A login lasts 30 days, including a gateway's. An account has at most 20, and one more ends the oldest,
  so give each gateway its own account. Any gateway may ask about any mast.
- A sheet has 1 to 500 vouchers, each of 1 minute to 366 days.
- An outage can't be in the future, and one report covers at most 90 days. To withdraw a false alarm
  that has no end yet, end it at its own start.
- The daily allowance goes by the UTC day, and a record past it gets 429 `daily_limit`. It never stops a
  theft report that cancels something, or the end of an outage.
- A code can be entered 120 times an hour.
- Every accepted entry of a code is a move, including the first, at any mast and on any device. Refused
  entries, inquiries and outages aren't. A pass that was saved with no count of moves starts at 0.
- After 5,000 moves, a running pass's code gets 409 `too_many_moves` everywhere, and the pass goes on
  working where it is. A paused pass can be resumed however many moves it has made.
- Once 70% of the server's memory is used, a running pass's code gets 507 everywhere, to keep rule 8. The
  pass goes on working where it is. Other writes that add data, such as starting or resuming a pass, get
  507 from about 75%.
