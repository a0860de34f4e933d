# Shed Event Audit

An HTTP service on Postgres that stores under-frequency events, grades each stage of load shedding against its threshold and target band, and serves compliance reports as JSON or CSV.

## Running it
Build it with `stet build`, which writes tmp/main. It needs Postgres 14 or later, and creates its own tables in the database that DATABASE_URL names. With no DATABASE_URL, `kit/bin/with-database` starts one for development.

    export ADMIN_TOKEN=$(openssl rand -hex 16)
    kit/bin/with-database tmp/main &

It listens on 127.0.0.1:8080, unless you set HOST or PORT. If it's reached by a name, list that in HOSTS. Don't set SQL_POOL below its default of 16, or long writes can take every connection.

To upgrade from a build without schemes, the list of withdrawals or the records' counts of failures, stop its copies first. Stages from before schemes become each region's first scheme, and every grade stays the same. **The older build won't start on the database after that.**

    api() { curl -sS --compressed -H "Authorization: Bearer $ADMIN_TOKEN" "127.0.0.1:8080$1" "${@:2}"; }

    # Stage 1 should trip at 49 Hz, and shed 5% to 10% of the load.
    api /regions/north -X PUT --json '{"stages": [
      {"stage": 1, "threshold_mhz": 49000, "min_bp": 500, "max_bp": 1000},
      {"stage": 2, "threshold_mhz": 48800, "min_bp": 500, "max_bp": 1000}]}'

    # Stage 1 passes, and stage 2 fails for shedding only 3%.
    api /events --json '{"region": "north", "started_at": "2027-01-05T10:00:00Z", "served_kw": 1000000,
      "trace": [{"at_ms": 0, "frequency_mhz": 50000}, {"at_ms": 100, "frequency_mhz": 48750}],
      "trips": [{"stage": 1, "at_ms": 150, "shed_kw": 60000}, {"stage": 2, "at_ms": 180, "shed_kw": 30000}]}'

    # From February, stage 2 is retired. The event above keeps its grades.
    api /regions/north/schemes/2027-02-01 -X PUT --json '{"reason": "Relay 2 removed", "stages": [
      {"stage": 1, "threshold_mhz": 49000, "min_bp": 500, "max_bp": 1000}]}'
    api /regions/north/changes

    # Withdraw the event, put it back, and see that both are listed.
    api /events/1 -X DELETE --json '{"reason": "Wrong file"}'
    api /events/1/restore -X POST
    api /regions/north/withdrawals

    api '/report?region=north&from=2027-01-01&to=2027-03-31'
    api '/report.csv?failed_stage=2'

    # Add an auditor, and get their token.
    api /accounts --json '{"name": "ann", "role": "auditor"}'
    api /accounts/2/token -X POST

Numbers are whole: kilowatts (`_kw`), millihertz (`_mhz`), basis points (`_bp`, where 100 is 1%), and milliseconds since `started_at` (`_ms`).

Every sample and threshold has to be from 40,000 to 100,000 mHz, both included. Otherwise the request gets 400, which names the first that isn't, as in `trace[1].frequency_mhz`, and nothing is saved. So leave out a recorder's dropouts and the dead tail of a blackout before you upload. **A false sample within the range still counts,** and can hide an early trip.

Events and regions that were stored with lower values stay as they are, and are still graded by them. An admin can withdraw and restore such an event, or correct such a threshold.

An upload gets 400 `future_start` if it starts more than 5 minutes ahead of the server's clock. It gets 409 `already_uploaded` if its region has another event, not withdrawn, that starts less than one second before or after it. **A copy whose start is off by a second or more still gets in, and so does a mistyped date in the past.** Stored events that are in the future or closer together stay, and one in the future can be withdrawn and restored.

## Routes
An engineer may do all that an auditor may, and an admin all that an engineer may.

| Route | Who | What it does |
|-|-|-|
| `GET /report` | auditor | The events that pass the filters, a summary for each stage of each region, and the total |
| `GET /report.csv` | auditor | A row for each stage of each of those events, and a last row with the total and the filters |
| `GET /events` | auditor | The events that pass the filters, oldest first |
| `GET /events/:id` | auditor | An event's grades |
| `GET /events/:id/recording` | auditor | Its trace and trips |
| `GET /regions`, `GET /regions/:name` | auditor | The regions, and one's schemes |
| `GET /regions/:name/changes` | auditor | A list of the changes to its schemes, in the order they took effect |
| `GET /regions/:name/withdrawals` | auditor | A list of each withdrawal and restoring of its events, in the order they happened |
| `POST /events` | engineer | Stores an event and grades it |
| `DELETE /events/:id` | admin | Withdraws a mistaken upload |
| `POST /events/:id/restore` | admin | Puts a withdrawn event back, and returns it |
| `PUT /regions/:name` | admin | Adds a region or replaces its only scheme, and re-grades its events |
| `PUT /regions/:name/schemes/:from` | admin | Adds or corrects a scheme, and re-grades the events that it covers |
| `DELETE /regions/:name/schemes/:from` | admin | Removes a dated scheme. The one before it takes over its events |
| `GET /accounts`, `POST /accounts` | admin | Lists or adds accounts |
| `POST /accounts/:id/token`, `DELETE /accounts/:id/token` | admin | Replaces or revokes a token |
| `GET /healthz` | anyone | Says that the server is up |

The filters are `region` and `failed_stage` (repeat either to allow several), `from` and `to` (dates in UTC, both included), and `failed` and `flagged` (true or false, for whether any stage is). A misspelled one gets 400. So does a `failed_stage` that none of the searched regions has in a scheme that's in force on some day of the period. Its code is `unknown_stage`, and its message gives the first such number. A list has up to `limit` items, 100 at most. Pass its `next` as `after` to get more. Replies of 1 KiB or more are gzipped for clients that accept it.

A stage's `verdict` is `passed`, `failed` or `not_required`, and apart from that it may be `flagged` for tripping early. **A late trip isn't flagged,** however late it is. NOTES.md has the finer rules and the limits.

Once a token's revocation or replacement has been answered, a request with that token can't add an account, or issue or revoke a token, however early it arrived. It gets 401. A write that's already waiting for its region is still saved.

## Schemes
A region has 1 to 100 schemes, each a full set of stages. The first has no date. Each later one starts at 00:00 UTC on its date, past or future, and lasts until the next. An event is graded by the scheme in force at its start, and has just that scheme's stages. Its `scheme_from`, which is also a column of the spreadsheet, is that scheme's date, or null for the first. A report's `by_stage` has one summary for each region and stage number, across schemes.

In a path, `:from` is a date, such as `2026-07-01`, or `first`. A region's reply has its `schemes`, oldest first, and as `stages` those in force today, in UTC.

When relays are reset, add a scheme from that day, so that earlier events keep their grades. Once a region has several, `PUT /regions/:name` gets 409 `several_schemes`. A change that would leave a stored trip without its stage gets 409 `stage_in_use`, and an upload with a trip that its scheme has no stage for gets 400 `unknown_stage`.

## The record of changes
Correcting a scheme can turn past failures into passes, so each change is recorded, including a region's creation. Either PUT may carry a `reason`, of 1 to 500 characters. A removal may too, in a body such as `{"reason": "Entered by mistake"}`, and any other body gets 400. A record has:
- `at`, the time, and `by`, the name of the account whose token was used. **Any admin can issue that token,** unless it's the first admin's, so `by` doesn't prove who acted.
- `from`, the scheme's date or null, and `reason`, or null.
- `before` and `after`: that scheme's stages, or null where it didn't exist.
- `total_before` and `total_after`: the `total` of a report on the whole region just before and after the change, even if that report would be too long.
- `failures_removed`: how many stages of the region's events were `failed` just before the change, and have another verdict or are gone just after it.
- `failures_added`: how many are `failed` just after it, and had another verdict or didn't exist just before. Neither count covers withdrawn events, and both are null in records from before they were kept.

A refused request records nothing, and nor does sending a scheme's own stages again. Changes from before the record was kept aren't in it. Nor are edits in SQL, or withdrawals of events, which have their own list.

## Withdrawing and restoring
A withdrawn event gets 404, is in no search or report, and leaves its start free for a corrected upload. Its recording is kept, so an admin can restore it under its old id. It's then graded by its scheme as that now stands, so **its grades may differ if the scheme changed meanwhile.** A restoring gets:
- 404 if the id was never used, or a build without this list withdrew the event.
- 409 `not_withdrawn` if the event is in place.
- 409 `already_uploaded` if the region now has another event that starts less than a second from it. Withdraw that one first.
- 409 `unknown_stage` if its scheme no longer has a stage that tripped in it. Give the scheme that stage first.

Each withdrawal and restoring adds an entry to its region's list, and a refused one adds none. Each may have a body with a `reason`, as a scheme's removal may. An entry has:
- `action`: `withdrawn` or `restored`.
- `at` and `by`, as in a record.
- `reason`, or null if none was given, or the entry is from before reasons were kept.
- `event`: what `GET /events/:id` gave just before the withdrawal, or just after the restoring. Later re-gradings don't change it.

## What's proved, and what's tested
### Proved
For every stage and recording (src/grading.stet):
- A stage passes exactly when it tripped and its exact share is within its band, both ends included. It's `not_required` exactly when it didn't trip and no sample reached its threshold.
- A stage is flagged exactly when it tripped while every sample so far was above its threshold.
- `reached_at_ms` is the time of the earliest sample at or below the threshold, and is null only if there's none. Comparing it with `tripped_at_ms` gives the flag.
- The share that's shown is rounded down, or up if it's above the band. For a stage that tripped, it's within the band exactly when the stage passed.
- An event's grades add up to the same load as its trips, if no stage trips twice and its scheme has each one that trips. Refusing other uploads is only tested.

For every list of graded events (src/report.stet):
- An event's total and a report's total equal the sum of their stages' loads. The report's counts of `passed`, `failed`, `not_required` and `flagged` match its stages.
- `by_stage` has one summary for each stage of each region in those events, in order, and no other. Each has the load and the counts of just that stage in that region, and the loads add up to the report's.

For every list of schemes' dates (src/schemes.stet):
- The scheme that's chosen for a time is the latest that has started by then, or the first if no other has.
- A scheme's period is exactly the time during which it's in force.
- Adding or removing a scheme moves no time outside its period to another scheme, and after a removal, one scheme is in force for all of that period. That the SQL re-grades just the events in the period is only tested.

For the code that saves (src/main.stet, src/regions.stet, src/events.stet and src/recordings.stet):
- Changing a scheme re-grades its events and is recorded. The proved part is that once the step that saves stages has run, the change can't succeed without the steps that re-grade and record.
- Each withdrawal and restoring has its entry. The proved part is that neither can succeed without running the step that adds an entry, just once and with the right `action`. A restoring also runs the step that grades.
- The step that saves an upload is never given a sample below 40 Hz, nor the one that saves stages such a threshold. That doesn't cover restoring an older event, and the database doesn't check it. That such a request gets 400, and that the rest of the range is accepted, are only tested.

Every route but `GET /healthz` needs a token (src/main.stet). Which tokens are accepted, which role a route needs, and that a token which has ended can't change access, are only tested. The proof takes two of the database library's own functions on trust, and `stet prove` names them.

**The proofs don't see the SQL or the reply.** So they don't say that a step saves the right thing, or anything at all, or that no other statement changes a stage or deletes an event. The database refuses a stale grade, and a withdrawal or a restoring with no entry (see below). These are only tested:
- A change to a scheme is saved together with its record.
- A record has the right contents, and so does the rest of an entry.
- The right recording is graded, and a report is given the right events.
- The JSON and the CSV have the values that were worked out.

### Checked by the database at each commit
These hold whichever route or program writes (src/database.stet):
- Each event that isn't withdrawn has exactly one grade for each stage of the scheme in force at its start, and no other, with the threshold and band that the stage has now. Each of its trips has a grade.
- A grade's trip time, load and share agree with the stored trip and the load served. Its verdict and flag follow from those and its `reached_at_ms`.
- A region has only one event with a given start, apart from withdrawn ones. No event is added or restored less than a second from another in its region. That doesn't cover an edit of a start in SQL.
- Each new record has both counts, and its failures before, less those removed, plus those added, equal its failures after. That each count is right is only tested.
- An event is only deleted if a copy of its start, load served and trace is kept. That copy is never updated, and is only deleted if the event is back with just those values and the trips that were kept. That the right trips are kept is only tested.
- A copy is only added if the event's latest entry says `withdrawn`, and only deleted if that says `restored`. The event can't be added back while its copy stays.
- No record of a change, and no entry, is updated or deleted. That doesn't stop the database's owner from truncating or dropping a table.

The database doesn't compare `reached_at_ms` with the stored trace, so that's only tested once it's saved. If an older database has a grade that breaks these checks, the server won't start on it until that's mended.

### Only tested
- **Saving, filters and replies.** A plain model (src/model.tests) follows generated uploads, withdrawals, restorings and changes of schemes. Its events, summaries, totals, spreadsheet rows and pages are compared with the server's, under every filter, and so are its schemes, records, entries and restored recordings. That includes their reasons, the counts of failures, and starts that are about a second apart. Examples cover mistyped filters, the filters that a report repeats, and compression.
- **Unknown stages.** The model also says which searches are refused for a `failed_stage`, for generated stages and each choice of regions, and for generated schemes and each period. A search that overlaps the removal of its stage still finds that stage's failure.
- **Frequencies.** Generated traces and settings are saved just if they're within the range. A refusal names the first value that isn't, and changes no row. Examples read, report on, re-grade, restore and correct stored rows with lower values.
- **Starts.** Generated uploads, in any time zone, are stored just if they start by 5 minutes from now. Uploads and restorings race for one second, on one server and with another copy.
- **Reasons.** Each route that adds a record or an entry keeps a generated reason exactly, or is refused and changes nothing.
- **Tokens that end.** Every write is held back while its token is revoked or replaced, and no account changes after that's answered. Changes of access are also held for longer, held up in the database, and raced by two admins.
- **Roles.** Each route is called as a stranger, with a wrong token and a revoked one, and as each role. Another test finds the routes itself, and fails if a new one lets an auditor write, or an engineer do more than upload. A third sends generated requests, and fails on any 500.
- **Races and crashes.** Simulations run uploads, withdrawals and reports beside a change of stages, and make uploads and re-grading fail partway. Others race changes of a scheme, or make one fail, and look for its record. More make a withdrawal or a restoring fail, or race them with each other, an upload or a change of stages, and look for their entries. Three tests have another copy change a band while an upload, a change or a restoring waits.
- **Older data.** The server starts on a database from before schemes, keeps its grades, and records its next change. On one from before the list of withdrawals, it withdraws and restores a stored event. On one with close and future events, it reports on, re-grades and withdraws them, and shows older records and entries.
- **Waiting.** With regions locked for a minute, and more writes waiting than there are connections, every write is done in the end and the other routes answer at once.
- **Spreadsheets.** Regions that look like formulas or dates are marked as text. No test opens one in a spreadsheet program.
- **Size.** test/longest_traces.py re-grades 16 of the longest traces against 100 stages, and restores two more. test/largest.py runs the largest trace, the longest report and the longest page of entries through the built server. slow/largest_region.sh, which CI doesn't run, does that with all the events in one region, whose record then has the totals of a report that's too long. test/most_schemes.py gives a region 100 schemes of 100 stages.
