# Reviews

## 2027-01-07
Tried on the built server: odd filters, dates, names and bodies; 200,000 events in one region; 16 long reports at once; a stop and a kill during a re-grading; and 4,000 racing requests to two copies, checked against a separate model. No verdict, flag or total was wrong. The claims say what README.md says they do.

### Bugs, all fixed
1. **20 uploads to a region that was being re-graded.** They should wait, and nobody else should. Reports, reads of events, other regions' uploads and revoking a token all stalled for 29 s, and the uploads got 503.
2. **A new band for a region with 100 stages and 16 noisy traces of 250,000 samples.** That's within the limits, so it should re-grade. It got 500.
3. **A spreadsheet for a region named `dec-1` or `mar12`.** The name should be marked as text, as `3-4` is. It wasn't, so a spreadsheet would read it as a date. That goes by the csv library's docs, since no spreadsheet program was at hand.

### Put to the owner
Each was tried, and the review left it as it was. The owner has since had the first and third refused, and accepted the rest. NOTES.md has the rules.
- **A bad sample hides an early trip.** A stage with a threshold of 49 Hz that trips at 49.9 Hz is flagged. With one earlier sample of 0 it isn't, and the next stage fails. A trace that's sent in hertz does the same. Uploads could be refused below some frequency, such as 40 Hz.
- **A new stage or threshold rewrites the past,** and nothing keeps the old settings. An admin can widen a band, turn failures into passes, and leave no record of what changed. Settings could have dates instead.
- **`failed_stage=9` finds nothing if no region has a stage 9,** which reads as a clean record. It could get 400.
- **A coarse trace can flag an honest trip.** With 50 Hz at 0 ms and 48 Hz at 1,000 ms, a trip at 900 ms is flagged. So is a trip before the first sample, even if that sample is already below the threshold.
- **A flagged stage can pass,** so `failed=false` includes events with early trips.
- **An edit of a trace in SQL leaves its grades stale,** since the database doesn't check `reached_at_ms`. No route edits a trace, and the next re-grading mends it. The author found that checking it triples the time to re-grade.
- **The server won't start on an older database that has a bad grade.** It says which rule is broken, and gives a query that finds the row.
- **A waiting write outlasts its token,** by up to 10 minutes.
- **Waiting uploads use memory.** With a limit of 1 GB and 35 of the largest waiting, one got 503.
- **Only English months are recognized** in a spreadsheet's region names. Marking every name with a digit would cover other languages, but would show `zone1` as `'zone1` in every sheet.

## 2027-01-07, after schemes and withdrawals
No bug was found. Tried on the built server:
- Odd dates, ids, names, filters, cursors and bodies, starts within a microsecond of a scheme's first moment, and strangers and each role on the new routes.
- 12,000 generated steps, compared with a separate model of grades, searches, spreadsheets, records and entries. Half went to two copies, on a database with another time zone and date style.
- 77,000 racing requests to two copies, with eight kills and a cut of every database connection. No entry was lost or doubled, no grade was stale, and no recording changed.
- Withdrawing and restoring 24 of the longest traces at once, 600 writes that waited 70 s for their region, and re-grading 20,000 events. That took 18 s with 10 stages, and 96 s for 11,000 of them with 100. Other regions never waited for it.
- An upgrade from a build that had no schemes and took samples below 40 Hz. Every grade stayed the same.

### Put to the owner
Each was tried, and is left as it is. The owner has since accepted them.
1. **Withdrawing an event keeps it out of a change's totals.** Withdraw one whose stage 2 failed at 300 basis points, lower that band to 300, and restore it. It now passes, and the change's `total_before` and `total_after` are equal. Only a comparison of its two entries shows that a failure vanished.
2. **An admin can act under another admin's name.** `admin` took a new token for `boss` and withdrew an event with it, and the entry says `by: boss`. Boss's old token stops working, but auditors see no sign of it, and the server's log doesn't say whose token was replaced. An account named `admin ` with a space is accepted too. Is `by` meant as evidence against an admin?
3. **A withdrawn event's stage can be removed,** which `stage_in_use` would otherwise refuse. Restoring it then gets 409 `unknown_stage`, and no route gives its recording, until the scheme has that stage again.
4. **Restoring brings back an old dropout.** An event from an older build, with a sample of 0 and then a trip at 49.9 Hz, is restored as a pass with no flag. An upload of the same recording would get 400. A false sample of exactly 40,000 mHz hides that trip in a new upload too, as README.md warns.
5. **An edit in SQL leaves no record or entry.** The database let an event's `started_at` move to 2020, which takes it out of its period's reports. It also took a wider band whose grades were edited to match, with no record of the change.

### What's called proved
The claims on grades, reports and schemes' dates say what README.md says. Those on records and entries say less than it did. In a scratch copy, every claim was still proved after these four slips: a change saved stages and returned with no re-grading or record, an upload deleted an event, and the functions that write a record and an entry each returned without writing. The program has none of those slips, and README.md now says which part is proved.

## 2027-01-07, of tokens, compression and operations
One bug was found, in revoking a token. No grade, total, record or entry was wrong. This review looked where the last one didn't, on the built server:
- **Tokens.** Racing replacements, a new ADMIN_TOKEN, odd names, and revoking a token while a request's body is still arriving.
- **Compression and input.** Both reports under 15 values of `accept-encoding`, HEAD and ranges, repeated filters and JSON keys, leap seconds, uploads that are chunked, cut short or take 40 s to arrive, 31 odd region names in a spreadsheet, and paging while events are withdrawn.
- **Size.** 190,000 events, with regions that are newer than Postgres's statistics. Their 58 MB report took under a second. Stalled readers and memory limits down to 256 MB gave 503 or 507, and never a crash. Re-grading 400 of the longest traces against 100 stages took 56 s. On one core, four re-gradings succeeded beside 200 uploads and downloads of such traces.
- **Waiting.** 20 changes that waited for a region were saved in the order they were sent. Writes that waited the full 10 minutes got 503 and saved nothing. A copy that was frozen during a re-grading held its region for 3 s, and saved nothing.
- **Operations.** Four copies starting on an empty database, an upgrade of 190,000 grades from the first build with 12 kills on the way, a `pg_dump` and `pg_restore` with an event withdrawn, and README.md's example. Everything read back the same.

### Bug, since fixed
1. **An admin whose token is revoked can use it to get a new one.**
   - **Input.** `boss` is an admin, with the id 2. Boss sends the headers of `POST /accounts/2/token` with `content-length: 1`, and holds the byte back. Half a second later, `admin` sends `DELETE /accounts/2/token` and gets 204, and boss's token then gets 401 on `GET /accounts`. After another half second, boss sends the byte, a space.
   - **The right answer** is that boss is left with no token that works, since revoking is the only way to take an account's access away. NOTES.md lets a write that has arrived finish, and the owner accepted that as outlasting its token by up to 10 minutes. This gives the access back for good.
   - **What it did.** Boss got 201 and a new token, and changed a scheme with it 35 s later. If `admin` replaces the token and doesn't revoke it, boss gets one too, and the replacement stops working.
   - **It needs no luck.** A request that's held for 3 s or more is refused, but a script that opened one every 0.4 s came back from five revocations out of five, at random times.

### Put to the owner
Each was tried, and the review left it as it was. The owner has since accepted the second, and had the rest changed. README.md has the rules.
1. **A change's totals can hide a failure that vanished.** With one event that failed at 300 basis points and one that passed at 900, move the band from 500 to 1,000 down to 300 to 800. The two verdicts swap, and `total_before` equals `total_after`. The record shows the bands, but not which events changed. It could count the verdicts that changed each way.
2. **A late trip passes, and isn't flagged.** Frequency reached the threshold at 100 ms and was back at 50 Hz by 5 s. A stage that tripped an hour later, within its band, is `passed`. The spec only flags early trips. Should there be a longest delay?
3. **The same event counts twice if its start differs at all.** One recording, uploaded at `10:00:00Z` and again at `10:00:00.001Z`, gives two passes and double the load. Two engineers who round a start differently would get that, with no warning.
4. **An event can start in the future.** A failure with the year mistyped as 2062 gets 201, and is missing from the report on 2026. A start that's after the upload could be refused.
5. **A reason for removing a scheme is dropped.** `DELETE` with `{"reason": "why"}` gets 204, and its record has a null `reason`. A removal can erase failures just as a correction can, and its record can't be amended.
