# Notes

## Open questions
- **Should a report that's dated far ahead still be the one that repeats are compared with?** It is, since it ends last. So once a server has had a report accepted under a date a year ahead, a second process with its name causes no `conflict` for that year, though an `overlap` still shows. Giving the server a new name cures it. The alternative is to pass over a last report that's over 30 seconds ahead, as is done with a loss.

## Rules that must always hold
1. The remaining budget is exact. It's worked out from whole request counts, and never says that we can afford a failure that would break the promise.
2. A report counts once, however often and in whatever order it arrives, and one that was acknowledged survives a crash.
3. A server's silence shows as missing coverage, and never adds to the budget.
4. Nothing erases a recorded failure before its month is over, and least of all maintenance that's declared afterward.
5. A deploy is never allowed when the budget is spent, when it's burning fast, or when too little is known to tell.
6. A stranger can't add counts, change an objective or declare maintenance. A datagram without the right signature can't cause or lift a denial.
7. No change alters past maintenance, or shortens a server's past time on duty, within its month.
8. An admin's order is logged, whole, before it can take effect.
9. No deploy is allowed while `lost_reports` or `clock_behind` applies, and neither affects another service.
10. No command clears a loss, and it survives a crash once its refusal has been sent.
11. Sending a counted or excused report again, unchanged, is never a conflict or a loss, in any order or after a crash.

## Other rules
- The month is thirty days. Like each burn window, it begins on a whole minute, so it's up to 59 seconds longer.
- A service has one objective. For another, such as latency, report under a second name.
- A new target applies to the whole month at once, so an admin can reopen deploys by lowering it.
- A service that has never reported can't be deployed, so its first release has to skip the check.
- Maintenance that's declared late excuses neither failures nor silence from before then, even if their reports are still on the way.
- A late report can add to its server's past time on duty, and any silence after it is then missing.
- All of a report's requests are put in the minute of its last second.
- A report's times are checked first, so a repeat can be refused as `too_long`, `future` or `too_old`.
- A report that's refused as `future` or `too_long` makes its server expected, so that it shows as missing, unless it began before the month. If there's no room for the server, it's refused as `full` instead, which is a loss unless it's a repeat or all in maintenance.
- A loss that's dated over 30 seconds ahead of the clock neither shows nor denies, and the next loss for its reason replaces it.
- A late report from before a server's retirement doesn't bring it back, whether it's accepted or refused. If the server was off duty when an accepted one began, it counts as on duty from there until its next stint, or else until it was last retired.
- If the collector's clock is set back, counts that are now in the future stay in the month and in every burn window. A refused report then makes its server expected from half a minute before the end of the latest accepted report, or from its own start if that's earlier, and not from the wrong date.
- Data is removed, hourly, once it's 31 days older than both the clock and the latest report from any server. So a wrong date on the collector erases nothing, unless a report has ever been accepted with a date as far ahead. A report that has been removed is new if it's accepted again. Losses are only ever replaced.
- The log has an admin's order in its plainest spelling. If it's refused, a second line says why. A stranger's orders aren't logged.
- A service can't be removed, and a name's case matters.
- Of two episodes with as many failures, the later is listed first.
