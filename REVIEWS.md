# Reviews

## 2027-01-07
Tried on the built server: odd filters, dates, names and bodies; 200,000 events in one region; 16 long reports at once; a stop and a kill during a re-grading; and 4,000 racing requests to two copies, checked against a separate model. No verdict, flag or total was wrong. The claims say what README.md says they do.

### Bugs, all fixed
1. **20 uploads to a region that was being re-graded.** They should wait, and nobody else should. Reports, reads of events, other regions' uploads and revoking a token all stalled for 29 s, and the uploads got 503.
2. **A new band for a region with 100 stages and 16 noisy traces of 250,000 samples.** That's within the limits, so it should re-grade. It got 500.
3. **A spreadsheet for a region named `dec-1` or `mar12`.** The name should be marked as text, as `3-4` is. It wasn't, so a spreadsheet would read it as a date. That goes by the csv library's docs, since no spreadsheet program was at hand.

### Put to the owner
Each was tried, and the review left it as it was. The owner has since had the first and third refused, and accepted the rest. NOTES.md has the rules.
- **A bad sample hides an early trip.** A stage with a threshold of 49 Hz that trips at 49.9 Hz is flagged. With one earlier sample of 0 it isn't, and the next stage fails. A trace that's sent in hertz does the same. Uploads could be refused below some frequency, such as 40 Hz.
- **A new stage or threshold rewrites the past,** and nothing keeps the old settings. An admin can widen a band, turn failures into passes, and leave no record of what changed. Settings could have dates instead.
- **`failed_stage=9` finds nothing if no region has a stage 9,** which reads as a clean record. It could get 400.
- **A coarse trace can flag an honest trip.** With 50 Hz at 0 ms and 48 Hz at 1,000 ms, a trip at 900 ms is flagged. So is a trip before the first sample, even if that sample is already below the threshold.
- **A flagged stage can pass,** so `failed=false` includes events with early trips.
- **An edit of a trace in SQL leaves its grades stale,** since the database doesn't check `reached_at_ms`. No route edits a trace, and the next re-grading mends it. The author found that checking it triples the time to re-grade.
- **The server won't start on an older database that has a bad grade.** It says which rule is broken, and gives a query that finds the row.
- **A waiting write outlasts its token,** by up to 10 minutes.
- **Waiting uploads use memory.** With a limit of 1 GB and 35 of the largest waiting, one got 503.
- **Only English months are recognized** in a spreadsheet's region names. Marking every name with a digit would cover other languages, but would show `zone1` as `'zone1` in every sheet.
