# Notes

## Open questions
SPEC.md is a brief, so these were decided without the owner.

- **When is a deploy allowed?** Only while at least one more failure can be afforded, the budget isn't burning fast, and enough of the servers' time is covered by reports. So a service that has never reported can't be deployed, and its first release has to skip the check.
- **What happens to maintenance that's declared late?** It begins when it's declared. The part that has passed is ignored, so it excuses neither failures nor silence, even if their reports are still on the way.
- **May a report change a server's past time on duty?** It can add to it, since a late report shows that its server was running, and any silence after it is then missing. Nothing else changes that time within its month.
- **How long is a month?** Thirty days. Like each burn window, it begins on a whole minute, so it's up to 59 seconds longer.
- **May a service have several objectives?** It has one. For another, such as latency, report under a second name.
- **Should changing a target be retroactive?** It applies to the whole month at once, so an admin can reopen deploys by lowering it. Each admin's changes are logged.

In these cases CHECK can say `ALLOW` while failures go unseen, which falls short of rule 5. Each cure has a cost, so the owner should choose.

- **Should a deploy need a recent report?** When no second is due, coverage counts as met. So servers that died during maintenance pass until a minute after it ends, and so does a lone server for a minute after EXPECT. Requiring a report would block a deploy to a service that was stopped for its maintenance.
- **Should every signed report reveal its server?** Only EXPECT reveals a new server with the wrong key, with malformed reports, or with a clock that's over a month behind. Trusting old reports would let a stranger replay them, and bring back servers that are long gone.

These are about misuse.

- **Can the network be trusted?** Someone who overhears a report that was refused as `future` can replay it, and bring its server back after any retirement that's before the report's start. Replies aren't signed, so a forged `OK` can stop a retry, which shows as missing. Any server with the key can report for any service.
- **Should gaps have a quota?** Each gap between a server's reports is kept for a month, and CHECK reads them all. 300,000 gaps take about 20 MB, and 0.2 seconds for each CHECK. A server that leaves a second between reports adds one with each. A quota would have to refuse reports, and their failures with them.

## Rules that must always hold
1. The remaining budget is exact. It's worked out from whole request counts, and never says that we can afford a failure that would break the promise.
2. A report counts once, however often and in whatever order it arrives, and one that was acknowledged survives a crash.
3. A server's silence shows as missing coverage, and never adds to the budget.
4. Nothing erases a recorded failure before its month is over, and least of all maintenance that's declared afterward.
5. A deploy is never allowed when the budget is spent, when it's burning fast, or when too little is known to tell.
6. A stranger can't add counts, change an objective or declare maintenance. A datagram without the right signature can't cause or lift a denial.
7. No change alters past maintenance, or shortens a server's past time on duty, within its month.
8. An admin's order is logged, whole, before it can take effect.
9. No deploy is allowed while `lost_reports` or `clock_behind` applies, and neither affects another service.
10. No command clears a loss, and it survives a crash once its refusal has been sent.
11. Sending a counted or excused report again, unchanged, is never a conflict or a loss, in any order or after a crash.

## Other rules
- All of a report's requests are put in the minute of its last second.
- A report's times are checked first, so a repeat can be refused as `too_long`, `future` or `too_old`. Those refusals aren't losses.
- A report that's refused as `future` or `too_long` makes its server expected, so that it shows as missing, unless it began before the month. If there's no room for the server, it's refused as `full` instead, which makes it a loss.
- A loss that's dated over 30 seconds ahead of the clock neither shows nor denies, and the next loss for its reason replaces it.
- A late report from before a server's retirement doesn't bring it back, whether it's accepted or refused. If the server was off duty when an accepted one began, it counts as on duty from there until its next stint, or else until it was last retired.
- If the collector's clock is set back, counts that are now in the future stay in the month and in every burn window. A refused report then makes its server expected from half a minute before the end of the latest accepted report, or from its own start if that's earlier, and not from the wrong date.
- Data is removed, hourly, once it's 31 days older than both the clock and the latest report from any server. So a wrong date on the collector erases nothing, unless a report has ever been accepted with a date as far ahead.
- The log has an admin's order in its plainest spelling. If it's refused, a second line says why. A stranger's orders aren't logged.
- A service can't be removed, and a name's case matters.
- Of two episodes with as many failures, the later is listed first.
