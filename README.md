# Shed Event Audit

When a power grid loses generation, its frequency falls, and relays disconnect customers in steps until it recovers. That's called shedding load, and the grid's operator has to show regulators that each step did its share. This HTTP service keeps the evidence in Postgres. Engineers upload what was recorded, the service grades it, and auditors take reports as JSON or as spreadsheets.

- A **region** is a part of the grid, with its own stages.
- A **stage** is one step of shedding. It should **trip** once frequency is at or below its **threshold**. The load that it sheds, as a share of the load served just before, should be within its **band**, both ends included.
- An **event** is one fall in frequency. It has a **trace** of frequency samples, the load served, and the time and load of each trip.
- A **grade** says how one stage did in one event. Its verdict is `passed` if the stage tripped and shed a share within its band, `not_required` if it didn't trip and frequency never reached its threshold, and otherwise `failed`.
- A stage that tripped before frequency reached its threshold is also **flagged**. A flagged stage can still pass. **A late trip isn't flagged,** however late it is.

Every number is whole, and its name gives its unit: kilowatts (`_kw`), millihertz (`_mhz`), basis points (`_bp`, where 100 is 1%), or milliseconds since the event started (`_ms`).

## From a region's stages to an auditor's report
You need Stet, curl, openssl and Postgres 14 or later. Run these commands in bash, in the project's folder. The replies are from a new database, with line breaks added.

**1. Start the server.** ADMIN_TOKEN is the token of the first admin, and needs at least 16 bytes. `with-database` starts a Postgres for development, and `api` sends a request with a token.

```sh
stet build
export ADMIN_TOKEN=$(openssl rand -hex 16)
kit/bin/with-database tmp/main > server.log 2>&1 &
curl -s --retry 30 --retry-delay 1 --retry-connrefused -o /dev/null 127.0.0.1:8080/healthz

TOKEN=$ADMIN_TOKEN
api() { curl -sS --compressed -H "Authorization: Bearer $TOKEN" "127.0.0.1:8080$1" "${@:2}"; }
```

**2. Set a region's stages.** Here stage 1 should trip at 49 Hz and stage 2 at 48.8 Hz, and each should shed 5% to 10% of the load. The reply shows the region with those stages.

```sh
api /regions/north -X PUT --json '{"stages": [
  {"stage": 1, "threshold_mhz": 49000, "min_bp": 500, "max_bp": 1000},
  {"stage": 2, "threshold_mhz": 48800, "min_bp": 500, "max_bp": 1000}]}'
```

**3. Upload an event.** Frequency fell to 48.75 Hz, and both stages tripped.

```sh
api /events --json '{"region": "north", "started_at": "2026-03-01T10:00:00Z", "served_kw": 1000000,
  "trace": [{"at_ms": 0, "frequency_mhz": 50000}, {"at_ms": 100, "frequency_mhz": 48750}],
  "trips": [{"stage": 1, "at_ms": 150, "shed_kw": 60000}, {"stage": 2, "at_ms": 180, "shed_kw": 30000}]}'
```

The reply has its grades. Stage 1 shed 6% and passed, and stage 2 shed only 3% and failed.

```json
{"id":1,"region":"north","started_at":"2026-03-01T10:00:00.000Z","served_kw":1000000,
 "scheme_from":null,"total_shed_kw":90000,"stages":[
 {"stage":1,"threshold_mhz":49000,"min_bp":500,"max_bp":1000,"reached_at_ms":100,
  "tripped_at_ms":150,"shed_kw":60000,"share_bp":600,"verdict":"passed","flagged":false},
 {"stage":2,"threshold_mhz":48800,"min_bp":500,"max_bp":1000,"reached_at_ms":100,
  "tripped_at_ms":180,"shed_kw":30000,"share_bp":300,"verdict":"failed","flagged":false}]}
```

**4. Add an auditor.** The first reply gives the account's id, which is 2. The second has its token, which the rest of the example uses.

```sh
api /accounts --json '{"name": "ann", "role": "auditor"}'
TOKEN=$(api /accounts/2/token -X POST | cut -d '"' -f 4)
```

**5. Take a report.** It repeats its filters, and has a total, a summary for each stage, and each event as above.

```sh
api '/report?region=north&from=2026-01-01&to=2026-03-31'
```

```json
{"filters":{"region":["north"],"from":"2026-01-01","to":"2026-03-31","failed_stage":[]},
 "total":{"passed":1,"failed":1,"not_required":0,"flagged":0,"shed_kw":90000},
 "by_stage":[
 {"region":"north","stage":1,"total":{"passed":1,"failed":0,"not_required":0,"flagged":0,"shed_kw":60000}},
 {"region":"north","stage":2,"total":{"passed":0,"failed":1,"not_required":0,"flagged":0,"shed_kw":30000}}],
 "events":[…]}
```

A spreadsheet has a row for each stage of each event, and a last row with the total and the filters. This one covers the events in which stage 2 failed. When you're done, `kill $!` stops the server.

```sh
api '/report.csv?failed_stage=2'
```

```csv
event_id,region,started_at,served_kw,stage,threshold_mhz,min_bp,max_bp,reached_at_ms,tripped_at_ms,shed_kw,share_bp,verdict,flagged,scheme_from,filters
1,north,2026-03-01T10:00:00.000Z,1000000,1,49000,500,1000,100,150,60000,600,passed,false,,
1,north,2026-03-01T10:00:00.000Z,1000000,2,48800,500,1000,100,180,30000,300,failed,false,,
"total","","","","","","","","","","90000","","","","","{""region"":[],""failed_stage"":[2]}"
```

## Routes
An engineer may do all that an auditor may, and an admin all that an engineer may. NOTES.md has the finer rules, and the limits that aren't given here.

| Route | Who | What it does |
|-|-|-|
| `GET /report`, `GET /report.csv` | auditor | Reports on the events that pass the filters |
| `GET /events` | auditor | Lists those events, oldest first |
| `GET /events/:id` | auditor | Shows an event's grades |
| `GET /events/:id/recording` | auditor | Shows its trace and trips |
| `GET /regions`, `GET /regions/:name` | auditor | Lists the regions, or shows one's schemes |
| `GET /regions/:name/changes` | auditor | Lists the changes to its schemes, oldest first |
| `GET /regions/:name/withdrawals` | auditor | Lists the withdrawals and restorings of its events, oldest first |
| `POST /events` | engineer | Stores an event and grades it |
| `DELETE /events/:id` | admin | Withdraws a mistaken upload |
| `POST /events/:id/restore` | admin | Puts a withdrawn event back, and returns it |
| `PUT /regions/:name` | admin | Adds a region or replaces its only scheme, and re-grades its events |
| `PUT /regions/:name/schemes/:from` | admin | Adds or corrects a scheme, and re-grades the events that it covers |
| `DELETE /regions/:name/schemes/:from` | admin | Removes a dated scheme, and the one before it takes over its events |
| `GET /accounts`, `POST /accounts` | admin | Lists or adds accounts |
| `POST /accounts/:id/token`, `DELETE /accounts/:id/token` | admin | Issues a token in place of any other, or revokes it |
| `GET /healthz` | anyone | Says that the server is up |

The filters are `region` and `failed_stage` (repeat either to allow several), `from` and `to` (dates in UTC, both included), and `failed` and `flagged` (true or false, for whether any stage is). A misspelled filter gets 400. A `failed_stage` gets 400 `unknown_stage`, which names the first such number, if none of the searched regions has that stage on any day of the period.

A list has up to `limit` items, and 100 at most. Pass its `next` as `after` to get more. Replies of 1 KiB or more are gzipped for clients that accept it.

Once a token's revocation or replacement has been answered, a request with that token can't add an account, or issue or revoke a token, however early it arrived. It gets 401. A write that's already waiting for its region is still saved.

## Before you upload
Every sample and threshold has to be from 40,000 to 100,000 mHz, both included. Otherwise the request gets 400, which names the first that isn't, as in `trace[1].frequency_mhz`. So leave out a recorder's dropouts and the dead tail of a blackout. **A false sample within the range still counts,** and can hide an early trip.

An upload gets 400 `future_start` if it starts more than 5 minutes ahead of the server's clock. It gets 409 `already_uploaded` if its region has another event, not withdrawn, that starts less than a second from it. **A copy whose start is off by a second or more still gets in, and so does a mistyped date in the past.**

## When a region's stages change
A **scheme** is a full set of stages, and a region has 1 to 100 of them. The first has no date. Each later one starts at 00:00 UTC on its date, past or future, and lasts until the next. An event is graded by the scheme in force at its start, whose date is the event's `scheme_from`. A report's `by_stage` adds up each stage number across schemes. A region's reply has its `schemes`, oldest first, and as `stages` those in force today, in UTC.

When relays are reset, put a new scheme from that day, so that earlier events keep their grades. Its body is like the one in step 2, and `:from` is a date such as `2026-07-01`, or `first`. Once a region has several schemes, `PUT /regions/:name` gets 409 `several_schemes`. A change that would leave a stored trip without its stage gets 409 `stage_in_use`, and an upload with such a trip gets 400 `unknown_stage`.

Correcting a scheme can turn past failures into passes, so each change leaves a **record**, and so does adding a region. Either PUT may have a `reason` of 1 to 500 characters. A removal may have a body such as `{"reason": "Entered by mistake"}`, and any other body gets 400. A record has these fields:
- `at` is the time, and `by` is the account whose token was used. **Any admin can issue that token,** unless it's the first admin's, so `by` doesn't prove who acted.
- `from` is the scheme's date, and `reason` is the one that was given. Either may be null.
- `before` and `after` are the scheme's stages, or null where it didn't exist.
- `total_before` and `total_after` are the totals of a report on the whole region, even one that would be too long.
- `failures_removed` counts the grades that were `failed` just before the change, and have another verdict or are gone just after it. `failures_added` counts the reverse. Neither covers withdrawn events.

Sending a scheme's own stages again leaves no record, and nor does an edit in SQL.

## When an upload was a mistake
An admin can withdraw an event. It then gets 404, is in no search or report, and leaves its start free for a corrected upload. An admin can also restore it under its old id. It's graded afresh, so **its grades may differ if its scheme changed meanwhile.** A restoring is refused in these cases:
- It gets 404 if the id was never used, and 409 `not_withdrawn` if the event is in place.
- It gets 409 `already_uploaded` if another event now starts less than a second from it. Withdraw that one first.
- It gets 409 `unknown_stage` if its scheme has lost a stage that tripped in it. Give the scheme that stage first.

Each withdrawal and restoring may have a `reason`, as a removal may, and leaves an **entry** in the region's list of withdrawals. An entry has the `action`, which is `withdrawn` or `restored`, and `at`, `by` and `reason`, as a record does. Its `event` is the event as it was shown just before the withdrawal or just after the restoring, and never changes.

## Hosting and upgrading
The server creates its own tables in the database that DATABASE_URL names. It listens on 127.0.0.1:8080, unless you set HOST or PORT. If it's reached by a name, list that in HOSTS. Each copy has a pool of 16 connections. Don't set SQL_POOL below that, or long writes can take every connection.

To upgrade from a build without schemes, the list of withdrawals or the records' counts of failures, stop its copies first. **The older build won't start on the database afterward.** If an older database has a grade that breaks the database's checks below, the server won't start until that's mended.

What an older build stored stays as it is:
- Stages from before schemes become each region's first scheme, and every grade stays the same.
- Samples and thresholds below 40 Hz are still used in grading. An admin can withdraw and restore such an event, or correct such a threshold.
- Events in the future or less than a second apart stay, and one in the future can be withdrawn and restored.
- Older changes may have no record, older records have null counts, and older entries have a null `reason`. An event that was withdrawn before there were entries is gone, and restoring it gets 404.

## What's proved, and what's only tested
`stet prove` proves these for every input:
- **Grades** (src/grading.stet). Each verdict and flag is just as the top of this page defines it, going by the trace's samples and the exact share. `reached_at_ms` is the time of the earliest sample at or below the threshold, if there is one. `share_bp` is rounded down, or up if it's above the band, so a tripped stage's is within the band just if it passed. An event's grades add up to the load of its trips, provided that no stage trips twice and its scheme has each one that trips.
- **Totals** (src/report.stet). An event's total and a report's total equal the sum of their stages' loads. A report's counts match its grades, and `by_stage` has one summary for each stage of each region in it, with just that stage's load and counts.
- **Dates** (src/schemes.stet). The scheme that's chosen for a time is the latest that has started by then, or else the first. Adding or removing one moves no time outside its period to another scheme, and a single scheme takes over a removed one's period.
- **Steps that can't be skipped** (src/main.stet, src/regions.stet, src/events.stet, src/recordings.stet). Once the step that saves stages has run, a change can't succeed without the steps that re-grade and record. A withdrawal or a restoring can't succeed without the step that adds its entry, run once with the right `action`, and a restoring also runs the step that grades. The steps that save an upload or stages are never given a frequency below 40 Hz, though restoring an older event isn't covered.
- **Routes** (src/main.stet, src/accounts.stet). Every route but `GET /healthz` needs a token, and every one that src/accounts.stet adds is under `/accounts`. Which tokens and roles a route accepts is only tested. These two proofs take two of the database library's functions on trust, and `stet prove` names them.

**The proofs don't see the SQL or the reply,** so they don't say that a step saves the right thing, or anything at all, or that no other statement changes a stage or deletes an event. The database checks some of that at each commit, whichever program writes, and src/database.stet lists its rules. It refuses a grade that's stale, missing or at odds with its trip, an event that's added less than a second from another, and a withdrawal or a restoring that has no entry or alters the start, load served or trace. It also refuses to alter or delete a record or an entry, or to add a record whose counts don't explain its totals. It doesn't compare `reached_at_ms` with the trace, check frequencies, keep starts a second apart when one is edited in SQL, or stop its owner from truncating or dropping a table.

Everything else is only tested, by `stet test --scripts`. src/tests has a file for each subject.
- **Saving, filters and replies.** Generated requests are compared with a plain model (src/model.tests). That checks that the right recordings are graded, re-graded and restored, that a report has the right events, and that the JSON, spreadsheets, records and entries have the right values.
- **Refusals.** Examples cover bad uploads, settings, reasons and filters, and many of those are also generated.
- **Access.** Each route is called as a stranger and as each role. Writes are also held back while their token is revoked or replaced.
- **Races, crashes and waiting.** Simulations race writes and make them fail partway, and check that each is saved with its grades and its record or entry. Other tests check that waiting writes leave connections free.
- **Older data.** The server starts on five databases as older builds left them.
- **Spreadsheets and compression.** Regions that look like formulas or dates are marked as text, but no test opens a spreadsheet program. Compressed reports are compared with plain ones.
- **Size.** The scripts in test/ run the longest traces, the longest report and the most schemes through the built server. slow/largest_region.sh, which CI doesn't run, puts all of that report's events in one region.
