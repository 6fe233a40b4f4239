# Hotspot Voucher Register

An HTTP service for a wireless network that sells internet time as printed vouchers. It follows
sheets of codes from shop to shop, cancels a robbed shop's unsold codes, and gives customers back the
time that outages took from them. NOTES.md has the open questions and the finer rules.

## Running it

    stet build
    ADMIN_NAME=owner ADMIN_PASSWORD='a long password' tmp/main

It listens on `HOST` (127.0.0.1) and `PORT` (8080), and saves its data in the folder `DATA` (data).
That folder has the codes in it, so guard it and its backups. Then, in another shell:

    post() { curl -s "127.0.0.1:8080$1" -H "Authorization: Bearer $token" --json "$2"; }
    get() { curl -s "127.0.0.1:8080$1" -H "Authorization: Bearer $token"; }
    field() { grep -o "\"$1\":\"[^\"]*" | head -1 | cut -d'"' -f4; }

    token=$(post /login '{"name":"owner","password":"a long password"}' | field token)
    post /masts '{"id":"kibera","place":"Market roof"}'
    shop=$(post /accounts '{"name":"njeri","password":"her own password","role":"shop"}' | field id)
    sheet=$(post /sheets '{"shop":"'$shop'","minutes":60,"size":20}' | field id)
    code=$(get /sheets/$sheet/codes | field code)

    post /pass/connect '{"code":"'$code'","device":"aa:bb:cc:00:11:22","mast":"kibera"}'
    from=$(date -u +%FT%TZ); sleep 3; until=$(date -u +%FT%TZ)
    post /masts/kibera/outages '{"from":"'$from'","until":"'$until'"}'
    post /shops/$shop/thefts '{}'                # cancels the other 19
    post /pass/status '{"code":"'$code'"}'       # still running, with the outage repaid

## Routes
Bodies are JSON, times are RFC 3339, and an error is `{"error":"code","message":"…"}`. Staff may use
every route, for any shop. Send an `Idempotency-Key` header with a write that you may retry. Lists
of masts, sheets, handovers, thefts and outages take `?limit=`, and `?from=` with the last reply's `next`.

| Who | Route | Body | What it does |
|-|-|-|-|
| Anyone | `POST /pass/connect` | `code`, `device`, `mast` | Starts, moves or resumes a pass |
| | `POST /pass/status` | `code` | Says `unused`, `running`, `paused`, `expired` or `canceled`, and the time left |
| | `POST /login` | `name`, `password` | Gives a bearer `token` |
| | `GET /healthz` | | |
| Any account | `POST /logout`, `GET /masts` | | |
| | `PUT /me/password` | `old_password`, `password` | |
| Shop | `GET /shops` | | Lists the shops that can take a sheet |
| | `GET /shops/:shop/sheets`, `GET /sheets/:id` | | Shows the sheets that it holds |
| | `GET /sheets/:id/vouchers` | | Says which are `unsold`, `sold` or `canceled` |
| | `PUT /sheets/:id/vouchers/:number/sale` | | Records a sale |
| | `POST`, `GET /sheets/:id/handovers` | `to` | Passes a sheet on, or shows its trail |
| | `POST`, `GET /shops/:shop/thefts` | | Reports a theft, or lists the reports |
| Technician | `POST`, `GET /masts/:mast/outages` | `from`, and `until` if it's over | Reports an outage, or lists them |
| | `POST /masts/:mast/outages/:id/end` | `until`, or nothing for now | Ends an outage |
| Gateway | `GET /masts/:mast/devices/:device` | | Gives `is_allowed` and `seconds_left` |
| Staff | `POST /sheets` | `shop`, `minutes`, `size` | Issues a sheet |
| | `GET /sheets/:id/codes` | | Gives each voucher's number and code, to print |
| | `POST /masts` | `id`, `place` | |
| | `POST`, `GET /accounts` | `name`, `password`, `role` | The role is `shop`, `technician`, `gateway`, `staff` or `admin` |
| | `POST /accounts/:id/disable`, `/enable` | | |
| | `PUT /accounts/:id/password` | `password` | |

The register only answers questions. For a voucher to stop working on its old device, the gateway has
to ask again while a device is on, say once a minute.

## What's proved
These take the store's word for how it keeps and finds rows.
- Repaying an outage gives every pass one second for each second of it that the pass was charged for
  at that mast, whether or not it has expired. Those seconds then stop being charged, so an
  overlapping report can't repay them again.
- A pass's charged time and its remaining time always add up to what was bought, and no moment is
  charged twice. Entering a code again neither adds time nor takes any.
- A voucher lets on only the one device that it's saved with, at the mast where it's being charged.
- A theft report leaves every sold voucher sold, leaves nothing unsold at that shop, and changes no
  other shop's vouchers. No route can undo a sale or a theft, or sell or activate a canceled code.
- Only staff issue a sheet, and only its shop or staff can pass it on or cancel it.
- Two codes that pass the checks never differ in just one or two characters.

## What's only tested
- That a good code is accepted, and that a gateway finds a device's pass. Those and repayment are
  compared with a model that lives through each second.
- That each route passes the right values to the proved code and reports its answer, the count of
  canceled vouchers, and the printing and parsing of codes.
- Who may read what, record a sale, report an outage or manage an account.
- Requests that race, and that an acknowledged write survives a crash or a power failure.

## Size
All of the data is in memory, and nothing is ever deleted. On four cores, a million codes took under
200 MB, and a restart with them took 3 s. Canceling them all took 0.15 s, and an outage that extended
30,000 passes took 0.5 s. A report is one change, which may take about a second, so one that reaches
far more passes than that at a single mast can be refused whole.
