# Hotspot Voucher Register

A wireless network in Kenya sells internet time on paper, through neighborhood shops. This HTTP service
keeps its records. It knows which shop holds each printed code, and tells the network which devices to let
on. It cancels a robbed shop's unsold codes, gives customers back the time that outages took from them,
and says what each shop owes for its sales. SPEC.md is the owner's brief, and NOTES.md has the finer rules.

## The words that it uses
- A **voucher** is a printed secret code that's worth a number of minutes online.
- A **sheet** is a numbered set of vouchers of one value. Staff issue it to a shop, which sells the vouchers
  one at a time, and may hand the whole sheet over to another shop.
- A **mast** is one of the network's wireless sites. An **outage** is a time when a mast was down, and a
  technician reports it.
- A **pass** is the time that a voucher gives. It starts when a customer first enters the code, which
  *activates* the voucher, and it runs on one device at one mast. An outage *repays* the time that a pass
  lost. If the pass had expired, it's then *paused* until its code is entered again.
- A **move** is an accepted entry of a code. It puts the pass on the device and at the mast that it names,
  and counts as a move even if the pass was there already.
- A **gateway** is the equipment that lets devices on to the network. It asks the register about each one.
- A **statement** bills a shop for its sales, and has a *line* for each sheet.

Staff, shops, technicians and gateways have accounts, and the admin is the account above staff. A customer
has no account, and needs only a code.

## Running it
Build the server, and start it with a name and a password for the admin:

    stet build
    ADMIN_NAME=owner ADMIN_PASSWORD='a long password' tmp/main

It listens on `HOST` (127.0.0.1) and `PORT` (8080), and saves its data in the folder `DATA` (data).
That folder has the codes in it, so guard it and its backups.

This example follows one voucher from its printing to the shop's bill. Run it in another terminal, against
a server that has no data yet. It needs bash and curl 7.82 or later, and prints each reply on its own line.

    # send TOKEN METHOD PATH [BODY]
    send() { curl -s -w '\n' -X "$2" "127.0.0.1:8080$3" -H "Authorization: Bearer $1" --json "$4"; }
    field() { grep -o "\"$1\":\"[^\"]*" | head -1 | cut -d'"' -f4; }
    log_in() { send '' POST /login '{"name":"'$1'","password":"a long password"}' | field token; }
    add_account() { send "$admin" POST /accounts '{"name":"'$1'","password":"a long password","role":"'$2'"}'; }

    # The admin adds a mast, a shop, a gateway and a technician, and each account logs in.
    admin=$(log_in owner)
    send "$admin" POST /masts '{"id":"kibera","place":"Market roof"}'
    shop_id=$(add_account njeri shop | field id)
    add_account gate gateway
    add_account tom technician
    shop=$(log_in njeri); gateway=$(log_in gate); technician=$(log_in tom)

    # The admin issues a sheet of 20 one-hour vouchers, and reads the first code from its printout.
    sheet=$(send "$admin" POST /sheets '{"shop":"'$shop_id'","minutes":60,"size":20,"price":2000}' | field id)
    code=$(send "$admin" GET /sheets/$sheet/codes | field code)

    # The shop sells that voucher, its customer enters the code, and the gateway asks about the phone.
    send "$shop" PUT /sheets/$sheet/vouchers/1/sale                 # "status":"sold"
    send '' POST /pass/connect '{"code":"'$code'","device":"aa:bb:cc:00:11:22","mast":"kibera"}'
    send "$gateway" GET /masts/kibera/devices/aa:bb:cc:00:11:22     # "is_allowed":true

    # The mast is down for three seconds, and the shop is robbed.
    from=$(date -u +%FT%TZ); sleep 3; until=$(date -u +%FT%TZ)
    send "$technician" POST /masts/kibera/outages '{"from":"'$from'","until":"'$until'"}'
    send "$shop" POST /shops/$shop_id/thefts                        # "canceled":19
    send '' POST /pass/status '{"code":"'$code'"}'                  # "running", with those seconds repaid

    # The admin bills the shop for its one sale.
    send "$admin" POST /shops/$shop_id/statements                   # "sold":1
    send "$shop" GET /shops/$shop_id/balance                        # "owed":2000

To check a change to the code, run `stet prove --thorough`, and then `stet test --thorough --scripts`.

## Routes
Bodies are JSON, times are RFC 3339, money is in whole cents, and an error is
`{"error":"code","message":"…"}`. Staff may use every route, for any shop. Lists of masts, sheets,
handovers, thefts, outages, statements, lines, payments and balances take `?limit=`, and `?from=` with the
last reply's `next`.

A signed-in write gets 400 for a query. If it has no body below, it also gets 400 for any but none or
`{}`. Send an `Idempotency-Key` header with one that you may retry. A customer's key is ignored.

| Who | Route | Body | What it does |
|-|-|-|-|
| Anyone | `POST /pass/connect` | `code`, `device`, `mast` | Starts, moves or resumes a pass |
| | `POST /pass/status` | `code` | Says `unused`, `running`, `paused`, `expired` or `canceled`, and the time left |
| | `POST /login` | `name`, `password` | Gives a bearer `token` |
| | `GET /healthz` | | |
| Any account | `POST /logout`, `GET /masts` | | |
| | `PUT /me/password` | `old_password`, `password` | |
| Shop | `GET /shops` | | Lists the shops that can take a sheet |
| | `GET /shops/:shop/sheets`, `GET /sheets/:id` | | Shows the sheets that it holds |
| | `GET /sheets/:id/vouchers` | | Says which are `unsold`, `sold` or `canceled` |
| | `PUT /sheets/:id/vouchers/:number/sale` | | Records a sale |
| | `DELETE /sheets/:id/vouchers/:number/sale` | | Undoes a sale |
| | `POST`, `GET /sheets/:id/handovers` | `to` | Passes a sheet on, or shows its trail |
| | `POST`, `GET /shops/:shop/thefts` | | Cancels the shop's whole unsold stock, or lists the reports |
| | `GET /shops/:shop/statements`, `/statements/:number/lines` | | Gives `sold`, `gross`, `commission` and `due`, by statement or by sheet |
| | `GET /shops/:shop/payments` | | Lists its payments, including voided ones |
| | `GET /shops/:shop/balance` | | Gives `billed`, `paid`, `owed`, `unbilled`, `unpriced_sales` and `stock` |
| Technician | `POST`, `GET /masts/:mast/outages` | `from`, and `until` if it's over | Reports an outage, or lists them |
| | `POST /masts/:mast/outages/:id/end` | `until`, or `{}` for now | Ends an outage |
| Gateway | `GET /masts/:mast/devices/:device` | | Gives `is_allowed` and `seconds_left` |
| Staff | `POST /sheets` | `shop`, `minutes`, `size`, and optionally `price` and `commission` | Issues a sheet |
| | `PUT /sheets/:id/price` | `price`, and optionally `commission` | Prices an unpriced sheet, or gives 409 `priced` |
| | `GET /sheets/:id/codes` | | Gives each voucher's number and code, and the price, to print |
| | `POST /shops/:shop/statements` | | Bills the shop's unbilled, priced sales, or gives 409 `nothing_to_bill` |
| | `POST /shops/:shop/payments` | `amount`, `reference` | Records a payment, or gives 409 `duplicate_reference` |
| | `POST /shops/:shop/payments/:id/void` | | Stops a payment counting, and frees its reference |
| | `GET /balances` | | Lists every shop's balance, by name |
| | `POST /masts` | `id`, `place` | |
| | `POST`, `GET /accounts` | `name`, `password`, `role` | The role is `shop`, `technician`, `gateway` or, from an admin, `staff` |
| | `POST /accounts/:id/disable`, `/enable` | | |
| | `PUT /accounts/:id/password` | `password` | |

A voucher's `price` is 0 to 10,000,000, and its `commission` is 0 (the default) to the price. A payment's
`amount` is 1 to 10,000,000,000, and its `reference` is 1 to 40 ASCII letters and digits.

A technician reports or ends an outage of at most 72 hours, however long ago it was. A longer one gets 403
`needs_staff`, and nothing changes. Check its dates, and then report it in parts, or ask staff, who may
report or end up to 90 days. A report with no `until` isn't held to the 72 hours until it's ended.

An undo makes a voucher `unsold` again, with the same code, however old the sale is. From then on, the
voucher shows `undone_by` and `undone_at` for its latest undo. One that isn't recorded as sold gets 200,
and nothing changes. Otherwise, the first of these that applies gets 409:

| Error | When |
|-|-|
| `activated` | Its code was ever activated |
| `other_shop` | The sale is credited to a shop that doesn't hold the sheet now |
| `stolen` | A theft report covered the sheet |
| `billed` | The sale is on a statement |

An account creates only roles below its own, and gets 403 `outranked` for any other. Admins come only
from `ADMIN_NAME` and `ADMIN_PASSWORD`.

The register only answers questions. For a voucher to stop working on its old device, the gateway has
to ask again while a device is on, say once a minute. A login lasts 30 days, even while it's in use, so a
gateway has to log in again by itself when it gets 401. Until it does, it can check no customer.

## Known limits
### Sales and money
- A mistyped price stands, since a price and a statement never change.
- A mistaken sale can't be undone once it's on a statement, and there are no credit notes. The shop can
  still sell that voucher, and isn't billed for it again.
- A shop can pass on a sheet with sales that it never recorded, or has undone. The next shop is billed for
  them when their customers enter the codes.

### Thefts
- A theft report cancels a voucher that was sold, if its sale wasn't recorded and its code hasn't been
  entered. The shop has to replace it.
- A shop pays for the vouchers that a thief activates before its report, since each counts as its sale.
- A thief with a shop's login can record its stock as sold. Staff must undo those sales before the theft
  report. After it, no sale on those sheets can be undone, so the codes work and the shop pays for them.
- Such a thief can also undo real sales that aren't yet activated or billed, and then cancel them for good
  by a theft report. `undone_by` and `undone_at` show which they were.
- A theft report doesn't undo a handover that a thief has made.

### Passes and outages
- Topping up early loses the overlap, since two passes on one device run side by side.
- Someone who has seen a code can use up its 5,000 moves on their own device, and so keep the pass. Staff
  have no way to move it back.
- An outage is repaid only when its end is reported. A pass that runs out while an outage is open stays
  expired until then, even at a mast that's working.
- Repaid time is never taken back. A technician's limit of 72 hours catches only a long slip, so a shorter
  one, a slip by staff or a false report is repaid for good.
- A repayment may show where a pass was, since a code shows how much it was repaid, and a report shows how
  many passes it extended.

### A wrong clock
- A code that's entered while the server's clock is ahead runs free, once the clock is put right, until
  that time really comes. So does a running pass that was repaid while the clock was ahead.
- A code that's entered while the clock is behind loses that much time when the clock is put right.
- Time that a pass lost to a wrong clock, ahead or behind, is cured by reporting an outage for that stretch,
  once it's really past. That repays everyone who was at that mast.

### Accounts
- Staff choose an account's first password and can reset it, so they can act under its name.
- Staff who have been disabled can still use the codes that they read, and the passwords that they chose.
- An admin can't be disabled, so daily work belongs on staff accounts.

### Very large requests
- A theft report on about a million sheets may get 503 on a busy server, and then cancels nothing. The store
  gives up a change that has run for 10 s if another write is waiting, and that goes for a statement or an
  outage too. Send it again while nobody else is writing.
- If memory runs out, a theft report, a statement or an outage gets 507 or 500. Add memory and send it
  again, which repays and bills nothing twice.

## What's proved, and what's only tested
Under each subject, the checks are of three kinds.

- **Proved of every change** means that no route can save a change that breaks the rule, including a route
  that's added later. These say nothing of rows that were saved before a rule was added. Most are also
  checked as each change is made, and src/state_rules.stet shows which.
- **Proved of the functions** means that it holds of the functions that the routes call. That a route passes
  on what it was sent, and replies with just the answer, is only tested.
- **Only tested** means that it held in the cases that were tried.

The proofs take the store's word for how it keeps and finds rows, and the server's for who is calling
and what time it is. They don't rule out a request failing, by a panic or for lack of time or memory. So
they say what a saved theft report does, but not that every report is saved.

### Sheets and codes
Proved of every change:
- Only staff issue a sheet. Its size and minutes never change, and no code is added to it later.
- Only its shop or staff hand a sheet over. Each handover goes on the end of its trail, and nothing else does.
- A code or a handover is never changed or removed.

Proved of the functions:
- Looking up a sheet succeeds for its shop and for staff, and for nobody else.
- A good code that's typed with one or two characters wrong is refused. One that's typed with the right
  characters is read as itself, and a lookup never finds a voucher with any other characters.

Only tested:
- Each character of a new code is random, and a printed code finds its voucher.
- A code with a character left out or doubled is refused.

### Sales and undos
Proved of every change:
- A sale is credited to the shop that held the sheet. That shop or staff record it, or an activation does.
- A sale never changes, except to be undone. Only the shop that's credited with it, or staff, undo it, and
  only while that shop holds the sheet. Each undo records who made it and when, and nothing else does.
- A sale is never undone if its code was activated, its sheet was reported stolen, or it's found to be
  on a statement.

Proved of the functions:
- An undo from someone who may ask is refused only for the four reasons under Routes, and then it changes
  nothing. Otherwise it removes that sale. It never touches a pass, a code or another sale.

Only tested:
- The register finds which sales are on a statement. That's what keeps a billed voucher from being undone,
  and then sold and billed again. It's also checked at each undo that the shop isn't left billed for more
  of that sheet's vouchers than it has sold.
- When 500 undos race their customers' entries, every voucher is left sold, and every pass started
  (test/busy_shops.stet).

### Thefts
Proved of every change:
- Only the shop itself, or staff, report a shop's theft, and a report is never changed or removed.
- A report marks every sheet that the shop holds as stolen, and nothing else does. A stolen sheet never
  changes, apart from being priced, and none of its unsold codes is ever sold or activated.

Proved of the functions:
- A theft report leaves every sold voucher sold, and changes no other shop's vouchers. A voucher whose
  sale was undone counts as unsold, and is canceled.

Only tested:
- A report's count of canceled vouchers is right.
- A report covers 100,000 sheets, while a gateway is answered (test/theft_of_100k_sheets.stet).

### Passes
Proved of every change:
- A pass is for a sold voucher, and starts with its sheet's minutes. No change removes it, takes time
  from it, or gives it time that isn't on an outage's record.

Proved of the functions:
- A pass's charged time and its remaining time always add up to what was bought, and no moment is
  charged twice.
- A voucher lets on only the one device that it's saved with, at the mast where it's running.
- Activating a voucher is refused only for an unknown mast, a theft before its sale, or a pass that's
  out of time or of moves. Otherwise it runs on that device at that mast, and no other pass changes.
  The route also refuses a code that's entered too often in an hour, or when the register is nearly full.
- Each accepted entry of a code is one move, and a refused one leaves its pass as it was. A pass is out
  of moves only while it's running and has made at least 5,000.

Only tested:
- A gateway finds a device's pass, and only entering its code changes a pass's device.
- A code's 120 entries an hour leave out those at a mast that doesn't exist.
- A customer's idempotency key isn't saved.

### Outages
Proved of every change:
- When an outage's end is reported, every pass, expired or not, gets back each second of the outage in
  which it was running at that mast. An overlapping report can't repay those seconds again. The rest of
  the pass's history stands, and so do its device, its mast and its count of moves. The totals that are
  saved with the pass and the outage match what was given back.
- No other change repays anything, or alters when and where a pass has run.
- Only a technician or staff report or end an outage, and never ahead of time. Its start never changes,
  and it's never removed. A mast, or an outage that has ended, is never changed or removed.
- Only staff save the end of an outage that's over 72 hours long. No change by anyone else gives a pass
  back more than 72 hours.

Proved of the functions:
- An outage's period is accepted, however late, if it's in the past and at most 72 hours long, or 90 days
  for staff.

Only tested:
- An outage at a mast with 80,000 passes fits in one change (test/busy_mast.stet).

### Money
Proved of every change:
- Only staff price a sheet, and then its price and commission never change.
- Only staff make a statement. It has its shop's next number, and its totals are those of its lines.
  A statement or a line is never changed or removed.
- A statement's line bills the number of sales that the shop is found to have on a sheet, less the number
  already billed, at the sheet's price and commission.
- Only staff record or void a payment. It's never removed, and never changes except to be voided once.
- No new payment has the reference, ignoring case, of another that isn't voided, for any shop.

Proved of the functions:
- A statement misses no priced sheet on which its shop has sales to bill.

Only tested:
- The register counts just a shop's own sales, and finds which are on a statement. So of the rule that each
  sale is billed once, to its own shop, and no unsold voucher is billed, only the arithmetic is proved.
- Each figure of a balance is right, including that a shop owes what's due on its statements less its
  payments that aren't voided, and that `due` is gross less commission.
- A shop's 50,000 sales are billed once each, by one statement or by many that race (test/busy_shops.stet).

### Accounts
Proved of every change:
- An account that isn't staff can't add a handover, an outage report or a theft report that cancels
  nothing, once it's found to have used its daily allowance.

Proved of the functions:
- No route gives an account a role as high as its caller's.

Only tested:
- An account's records for the day are counted rightly, and the allowance is 5,000 of each kind.
- Only the right roles may call each route, and manage an account. Each lower role can be created, and then
  disabled by its creator.
- A login ends after 30 days, and a 21st ends the one that has gone unused longest.

### Secrets
Proved of the functions:
- Only the printout reads the saved codes, and only for staff. Only a customer's two routes look one up.
  This doesn't cover a new way to read them that's added to src/state.stet or its parts.
- Entering a code or asking its status doesn't reveal its pass's device or mast, however often it's done
  and whatever the clock does. It does show the time left and repaid, and whether the pass is out of moves.
  One reply, taken alone, shows no more than that of how many moves the pass has made. These two proofs
  (src/privacy.stet) leave out outages between the requests, the hourly limit, a register that's nearly
  full, and how long a reply takes.

Only tested:
- No route tells a code to anyone but staff, or a pass's device or mast to a shop, a technician or
  whoever has its code. The exception is what a repayment shows (see Known limits).
- No route tells a shop another's statements, payments or balance.
- A register that's short of memory or disk refuses a running pass's code alike at every mast
  (test/full_register.stet has the test of memory). One that fills up while an entry waits may not.

### The server as a whole
These are only tested:
- The routes agree with a plain model (src/model/) over sales, undos, handovers, thefts, activations, outages
  that are over, still going on or too long, prices, statements, payments, and power failures. The model
  lives through each second, and bills voucher by voucher.
- Each signed-in write refuses a query, or a body that it doesn't take, and then changes nothing.
- Each rule that's checked at a change refuses a bad one.
- Requests that race keep to the rules, and an acknowledged write survives a crash or a power failure.
- The largest sheet, the longest pass and the longest outage work (test/largest_inputs.stet).
- The scripts in slow/, which are run by hand, try an outage at a mast with 150,000 passes, the billing of a
  shop's 100,000 sales, and a theft report on 250,000 sheets. The largest tries a theft report, a statement
  and an outage of over a million rows each, while nobody else writes.

## Size
All of the data is in memory, and nothing but an undone sale is ever deleted. On four cores, a million codes
took under 200 MB, and a restart with them took 3 s. On full sheets, canceling them all took 0.15 s.

A statement or a balance reads each sheet that the shop has ever sold from, but not each sale. Either took
10 ms for 500,000 sales on 1,000 sheets. With 200,000 sheets at one shop, a statement took 1.3 s, while
other writes waited, and a balance 0.4 s.

A theft report, a statement or an outage's repayment is one change, which may take 40 minutes of CPU time
and whatever memory the server has. Other writes wait for it, but reads, such as a gateway's, go on.
- A theft report took about 3 s for 250,000 sheets, 9 s and a server with 1.2 GB for a million, and 90 s
  and 4.7 GB for nearly five million.
- An outage took 0.5 s for 30,000 passes, 4 s and a server with 800 MB for 300,000, and 8 s and over 2 GB
  for 3,000 that had each moved 4,900 times.
