# Notes

## Open questions about the spec
- **Can a flagged stage pass?** Here it can. The verdict goes by the load shed, the flag goes by the time of the trip, and reports show and count both.
- **Is the share rounded before it's compared with the band?** Here it isn't. A stage that shed 1,000.01 basis points fails a band that ends at 1,000.
- **What about a stage that didn't trip?** It fails if frequency reached its threshold, even if its band starts at 0. Otherwise it's `not_required`, which is neither a pass nor a failure.
- **When has frequency "reached" a threshold?** At the earliest sample that's at or below it. Nothing is interpolated, so a coarse trace can flag a stage that tripped between two samples. A trip in the same millisecond as that sample isn't early.
- **Does a new threshold or a new stage apply to past events, as a new band does?** Here it does, since a region has one set of stages and no history of them. So a stage that's added today fails each past event that reached its threshold.

## Rules that must always hold
1. A stage passes only if the load it shed, as a share of the load served before the event, is within its band, both ends included.
2. A stage that tripped before frequency reached its threshold is flagged, whatever it shed.
3. A report's total shed load equals the sum of its stages' loads.
4. No grade is stale: every stage of every stored event is graded against the threshold and band that it has now.
5. A report has every event that its filters ask for, once, and no other.
6. Only engineers and admins upload events, only admins change a band, and strangers see nothing.
