# Shed Event Audit

An HTTP service on Postgres that stores under-frequency events, grades each stage of load shedding against its threshold and target band, and serves compliance reports as JSON or CSV.

## Running it
Build it with `stet build`, which writes tmp/main. It needs Postgres 14 or later, and creates its own tables in the database that DATABASE_URL names. With no DATABASE_URL, `kit/bin/with-database` starts one for development.

    export ADMIN_TOKEN=$(openssl rand -hex 16)
    kit/bin/with-database tmp/main &

It listens on 127.0.0.1:8080, unless you set HOST or PORT. If it's reached by a name, list that in HOSTS.

    api() { curl -sS --compressed -H "Authorization: Bearer $ADMIN_TOKEN" "127.0.0.1:8080$1" "${@:2}"; }

    # Stage 1 should trip at 49 Hz, and shed 5% to 10% of the load.
    api /regions/north -X PUT --json '{"stages": [
      {"stage": 1, "threshold_mhz": 49000, "min_bp": 500, "max_bp": 1000},
      {"stage": 2, "threshold_mhz": 48800, "min_bp": 500, "max_bp": 1000}]}'

    # Stage 1 passes, and stage 2 fails for shedding only 3%.
    api /events --json '{"region": "north", "started_at": "2027-01-05T10:00:00Z", "served_kw": 1000000,
      "trace": [{"at_ms": 0, "frequency_mhz": 50000}, {"at_ms": 100, "frequency_mhz": 48750}],
      "trips": [{"stage": 1, "at_ms": 150, "shed_kw": 60000}, {"stage": 2, "at_ms": 180, "shed_kw": 30000}]}'

    api '/report?region=north&from=2027-01-01&to=2027-03-31'
    api '/report.csv?failed_stage=2'

    # Add an auditor, and get their token.
    api /accounts --json '{"name": "ann", "role": "auditor"}'
    api /accounts/2/token -X POST

Numbers are whole: kilowatts (`_kw`), millihertz (`_mhz`), basis points (`_bp`, where 100 is 1%), and milliseconds since `started_at` (`_ms`).

## Routes
An engineer may do all that an auditor may, and an admin all that an engineer may.

| Route | Who | What it does |
|-|-|-|
| `GET /report` | auditor | The events that pass the filters, a summary for each stage of each region, and the total |
| `GET /report.csv` | auditor | A row for each stage of each of those events, and a last row with the total and the filters |
| `GET /events` | auditor | The events that pass the filters, oldest first |
| `GET /events/:id` | auditor | An event's grades |
| `GET /events/:id/recording` | auditor | Its trace and trips |
| `GET /regions`, `GET /regions/:name` | auditor | The regions, and one's stages |
| `POST /events` | engineer | Stores an event and grades it |
| `DELETE /events/:id` | admin | Withdraws a mistaken upload |
| `PUT /regions/:name` | admin | Adds a region or replaces all of its stages, and re-grades its events |
| `GET /accounts`, `POST /accounts` | admin | Lists or adds accounts |
| `POST /accounts/:id/token`, `DELETE /accounts/:id/token` | admin | Replaces or revokes a token |
| `GET /healthz` | anyone | Says that the server is up |

The filters are `region` and `failed_stage` (repeat either to allow several), `from` and `to` (dates in UTC, both included), and `failed` and `flagged` (true or false, for whether any stage is). A list has up to `limit` items, 100 at most. Pass its `next` as `after` to get more. Replies of 1 KiB or more are gzipped for clients that accept it.

A stage's `verdict` is `passed`, `failed` or `not_required`, and apart from that it may be `flagged`. NOTES.md has the finer rules, the limits and the open questions.

## What's proved, and what's tested
Proved, for every recording and list of grades (src/grading.stet and src/report.stet):
- A stage passes exactly when it tripped and its exact share is within its band, both ends included. It's `not_required` exactly when it didn't trip and no sample reached its threshold.
- A stage is flagged exactly when it tripped while every sample so far was above its threshold.
- The share that's shown is off by less than a basis point, and for a stage that tripped, it's within the band exactly when the stage passed.
- An event's total and a report's total equal the sum of their stages' loads, and the summaries add up to the report's. The report's counts of failures and flags match its stages.

Checked by the database at each commit: no stored grade goes by a threshold or band that its stage no longer has, and a region has only one event with a given start.

Only tested: saving and loading events and grades, that every stage gets a stored grade, re-grading (also under races and crashes), which events a filter finds, what each summary holds, writing JSON and CSV, compression, and who may call each route. Reports are compared with a plain model, and test/largest.py runs the largest trace and the longest report through the built server.
