# Notes

## Open questions about the spec
None.

## Rules that must always hold
1. A stage passes only if the load it shed, as a share of the load served before the event, is within its band, both ends included.
2. A stage that tripped before frequency reached its threshold is flagged, whatever it shed.
3. A report's total shed load equals the sum of its stages' loads.
4. No grade is stale or missing. Every event that isn't withdrawn is graded, from its recording, by the scheme in force at its start, as that scheme now stands. It has just that scheme's stages, and each of its trips is of one of them. A change to a scheme never touches the grades of events outside the days that it covers.
5. A search or a report has every event that its filters ask for, once, and no other, and a report says what its filters were. A filter is refused, and never answered as if nothing had failed, if it can't be read, or names a failed stage that none of the search's regions has on any day of its period.
6. Only engineers and admins upload events, only admins change a scheme, and strangers see nothing. A token that's been revoked or replaced can never change who has access, however early its request arrived.
7. No scheme is added, changed or removed without its record, and no event is withdrawn or restored without its entry, even in a crash or a race. Each has the reason that was sent, or else the request is refused, and neither ever changes or disappears.
8. In each new record, the failures before, less those removed, plus those added, equal the failures after.
9. A restored event has exactly the recording that was uploaded.
10. No frequency below 40 Hz gets in, as an uploaded sample or as a threshold, and no upload gets in with a start that's more than 5 minutes ahead of the server's clock.
11. No upload or restoring, even in a race, puts an event less than a second from another in its region.
12. A refused request changes and records nothing.
13. However many writes wait for a region, they leave database connections free for everyone else.
14. Whatever an older build stored still opens with the same grades, and can be reported on and re-graded.

## Other rules
### Grades
- The share is compared exactly, so a stage that shed 1,000.01 basis points fails a band that ends at 1,000.
- A stage that didn't trip fails if frequency reached its threshold, even if its band starts at 0.
- Nothing is interpolated between samples, so a coarse trace can flag a stage that tripped between two of them. A trip in the same millisecond as the sample that reached its threshold isn't early.
- A trace that's edited in SQL keeps its old grades until a change to a scheme next covers its event, or it's withdrawn and restored.

### Regions and schemes
- A region's name has 1 to 64 lower-case letters, digits, hyphens or underscores. Each of its schemes has 1 to 100 stages, numbered from 1 to 100, with gaps allowed. A region can't be deleted.
- A scheme's date is in the years 1 to 9999. Removing the first scheme gets 409 `first_scheme`, and adding a 101st gets 409 `too_many_schemes`.
- Sending a scheme's own stages again re-grades nothing, and its `reason` is dropped. A new date with the same stages as the scheme before it is a change, and is recorded.
- A threshold below 40 Hz that an older build stored grades new events too. Settings that repeat it get 400, so any change to that scheme has to correct it.

### Uploads
- A trace has 1 to 250,000 samples. A time is 0 to 24 hours after the start, a load is at most 10 TW, and an upload is at most 32 MiB.
- Samples and trips may come in any order, and a trip may be outside the time that the trace covers.
- An event's start is kept to the microsecond, and can't be before the year 1. It's compared with the clock once the upload has arrived, before any wait for its region.
- An upload gets 400 if a stage trips twice, if the stages together shed more than `served_kw` (`shed_exceeds_served`), or if its region isn't configured (`unknown_region`).
- An upload with several faults gets the first of `future_start`, `shed_exceeds_served`, `unknown_region`, `unknown_stage` and `already_uploaded`. A restoring gets `already_uploaded` before `unknown_stage`.

### Withdrawals, records and entries
- A withdrawn event's trips don't stop a scheme from losing their stages, and its recording is kept for good.
- A record's totals leave out withdrawn events, as its counts do. So an admin can withdraw a failure, widen its band and restore it as a pass, and only the two entries show that.
- The `at` of a record or an entry is when it was done, after any wait and re-grading.
- A reason's characters are Unicode code points, and one with a NUL gets 400. The bodies `{}` and `{"reason": null}` give no reason, and a body that's only white space gets 400.
- A bad body or a bad scheme's date gets 400 even if the region or the event is unknown.

### Searches and reports
- Filters choose whole events, so a report for `failed_stage=2` has all the stages of those events, in its total too.
- A search or a report gets 400 for a filter with no value, a parameter that isn't one of its own (`unknown_filter`), a `from` that's after its `to` (`empty_period`) or an unknown region (`unknown_region`). Those codes come in that order, and before `unknown_stage`, which is also the code for a number that no stage can have, such as 0 or 101.
- A search with no `to` knows a stage that only a future scheme has, so that stage shows no failures before it has ever been in force.
- A report of over 200,000 grades (stages of events) gets 422, and is never cut short. Two are made at a time, and another gets 503 if it has waited a minute.
- A spreadsheet's last column, `filters`, is empty except in the total's row. There it has the same text as the JSON report's `filters`.
- In a spreadsheet, a `'` goes before a region that could be taken for a formula, a number or a date, such as `-a1`, `007` or `3-4`. If one of its regions is an English month and a number, such as `dec-1`, every name with a letter and a digit gets one.

### Accounts
- Every account sees every region. An account's name has 1 to 100 characters, and no other account has exactly that name. No route can replace or revoke the first admin's token.
- Changes of access take turns, so if two admins revoke each other at once, the second gets 401.
- Outside `/accounts`, a write whose body took over 3 s to arrive gets 503 if its token has ended by then.

### Waiting
- Writes to a region take turns, so uploads, withdrawals and restorings wait while it's re-graded. Each copy of the server re-grades up to four regions at a time. A write that isn't done after 10 minutes, including its wait, fails.
- Uploads that wait for their region are held in memory, and one gets 503 if there's no room for it.
