# Notes

## Open questions
SPEC.md is silent on these. Each has the answer that the program gives today.
- **Can a code be activated if its shop never recorded the sale?** Yes, and that records the sale, so
  a later theft report leaves it alone. A forgetful shop then costs its customer nothing, but a thief
  keeps any code that they activate before the report.
- **What of a code that was sold, but neither recorded nor activated before a theft report?** It's
  canceled with the rest, since nothing tells it from a stolen one. The shop has to replace it.
- **When does an expired pass get to use its repaid time?** When its customer next enters the code.
  The time waits until then, and never lapses. Moving an end that's already past would repay nothing.
- **What happens when a second device enters a running code?** The pass moves there, and the first
  device loses it. Refusing would lock out someone whose phone was lost or changed its address.
- **Is an outage repaid while it's still going on?** No, only once its end is reported. That may turn
  out to be earlier than now, and repaid time is never taken back, even after a mistaken report.

## Rules that must always hold
1. I get all the time that I paid for: each minute that an outage took comes back, even if my pass
   has expired since.
2. No lost minute is repaid twice, however the reports overlap, and none is repaid unless the pass was
   running then at that mast.
3. My voucher works on one device at a time.
4. A theft report never cancels a code that's recorded as sold.
5. Once my shop reports a theft, none of the unsold codes that it held can ever be sold or used.
6. Only my shop, or staff, can see, sell, pass on or cancel the sheets that it holds, and only staff
   can read their codes.
7. A slip in typing my code never spends someone else's.
