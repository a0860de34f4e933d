# Notes

## Open questions about the spec
None.

## Rules that must always hold
1. A stage passes only if the load it shed, as a share of the load served before the event, is within its band, both ends included.
2. A stage that tripped before frequency reached its threshold is flagged, whatever it shed.
3. A report's total shed load equals the sum of its stages' loads.
4. No grade is stale or missing: every event that isn't withdrawn is graded, from its recording, by the scheme in force at its start, as that scheme now stands. It has just that scheme's stages, and each of its trips is of one of them.
5. A report has every event that its filters ask for, once, and no other. It says what its filters were, and one that can't be read is refused.
6. Only engineers and admins upload events, only admins change a scheme, and strangers see nothing.
7. However many writes wait for a region, they leave database connections free for everyone else.
8. No frequency below 40 Hz gets in, as an uploaded sample or as a threshold, and a refused request changes and records nothing.
9. Whatever was stored before still opens with the same grades, and can be reported on and re-graded.
10. A search for a failed stage that none of its regions has on any day of its period is refused, and never answered as if the stage had not failed.
11. A change to a scheme never touches the grades of events outside the days that it covers.
12. No scheme is added, changed or removed without its record, even in a crash or a race, and no request can alter or remove a record.
13. No event is withdrawn or restored without its entry, even in a crash or a race, and an entry never changes or disappears.
14. A restored event has exactly the recording that was uploaded.
15. A token that's been revoked or replaced can never change who has access, however early its request arrived.
16. No upload gets in with a start that's more than 5 minutes ahead of the server's clock.
17. No upload or restoring, even in a race, puts an event less than a second from another in its region.
18. In each new record, the failures before, less those removed, plus those added, equal the failures after.
19. A reason that's sent with a change, a withdrawal or a restoring is in its record or entry, or else the request is refused.

## Other rules
- A flagged stage can pass. The verdict goes by the load shed, the flag goes by the time of the trip, and reports show and count both.
- The share is compared exactly, so a stage that shed 1,000.01 basis points fails a band that ends at 1,000. The `share_bp` that's shown is rounded down, except above the band, where it's rounded up.
- A stage that didn't trip fails if frequency reached its threshold, even if its band starts at 0. Otherwise it's `not_required`, which is neither a pass nor a failure.
- Frequency reaches a threshold at the earliest sample that's at or below it. Nothing is interpolated, so a coarse trace can flag a stage that tripped between two samples. A trip in the same millisecond as that sample isn't early.
- A scheme's date is in the years 1 to 9999. A bad date or body gets 400 even if the region is unknown.
- Removing the first scheme gets 409 `first_scheme`, and adding a 101st gets 409 `too_many_schemes`.
- Sending a scheme's own stages again re-grades nothing, and its `reason` is dropped. A new date with the same stages as the scheme before it is a change, and is recorded.
- A record's `at` is when the change was done, after any wait and re-grading.
- A reason's characters are Unicode code points, and one with a NUL can't be recorded (400).
- For a removal, a withdrawal or a restoring, the bodies `{}` and `{"reason": null}` give no reason, as when a scheme is put. A body that's only white space gets 400, and a bad body gets 400 even if the event is unknown.
- A withdrawn event's trips don't stop a scheme from losing their stages, and its grades aren't in a record's totals or counts. Its recording is kept for good.
- A restored event is graded by its scheme as that now stands. So an admin can withdraw a failure, widen its band and restore it as a pass, and the change's record won't count that. The two entries show it.
- A restoring that meets both `already_uploaded` and `unknown_stage` gets the first. An entry's `at` is when it was done, after any wait.
- Of two close events that an older build stored, one that's withdrawn can't be restored while the other is in place.
- An event's start is kept to the microsecond, and can't be before the year 1. It's compared with the clock once the upload has arrived, before any wait for its region.
- An upload gets 400 if its region isn't configured, if its scheme lacks a stage that tripped, if a stage trips twice, or if the stages together shed more than `served_kw`.
- Samples and trips may come in any order, and a trip may be outside the time that the trace covers.
- A region's name has 1 to 64 lower-case letters, digits, hyphens or underscores. Each of its schemes has 1 to 100 stages, numbered from 1 to 100, with gaps allowed. A region can't be deleted.
- A stored threshold below 40 Hz still grades its scheme's events, new ones too. Settings that repeat it get 400, so any change to that scheme has to correct it.
- Writes to a region take turns, so uploads, withdrawals and restorings wait while it's re-graded. Each copy of the server re-grades up to four regions at a time. A write that isn't done after 10 minutes, including its wait, fails.
- Filters choose whole events, so a report for `failed_stage=2` has all the stages of those events, in its total too.
- A search or a report gets 400 if it has a parameter that isn't one of its own, a filter with no value, an unknown region, or a `from` that's after its `to`. Those come before `unknown_stage`, which is also the code for a number that no stage can have, such as 0 or 101.
- A search with no `to` knows a stage that only a future scheme has, so that stage shows no failures before it has ever been in force.
- A spreadsheet's last column, `filters`, is empty except in the total's row. There it has the same text as the JSON report's `filters`.
- In a spreadsheet, a `'` goes before a region that could be taken for a formula, a number or a date, such as `-a1`, `007` or `3-4`. If one of its regions is an English month and a number, such as `dec-1`, every name with a letter and a digit gets one.
- A report of over 200,000 grades (stages of events) gets 422, and is never cut short. Two are made at a time, and another gets 503 if it has waited a minute.
- A trace has 1 to 250,000 samples. A time is 0 to 24 hours after the start, a load is at most 10 TW, and an upload is at most 32 MiB.
- Every account sees every region. Accounts' names are unique. The first admin's token is ADMIN_TOKEN, which no route can replace or revoke.
- A token is checked when a request arrives, so a write that's waiting for its region is still saved if its token is revoked meanwhile. But one whose body took over 3 s to arrive gets 503 if its token has ended by then.
- Changes of access take turns, so if two admins revoke each other at once, the second gets 401.
- Uploads that wait for their region are held in memory, and one gets 503 if there's no room for it.
- A trace that's edited in SQL keeps its old grades until a change to a scheme next covers its event, or it's withdrawn and restored.
