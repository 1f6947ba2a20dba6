# Notes

## Open questions
- **Should a loss survive being replaced under a wrong date?** It doesn't. The ticket says that a wrong date erases nothing from the true month, but also that everything else stays, and only one loss is kept for each reason. So if there's a second loss for that reason while the date is wrong, the first one's line and what's left of its denial are gone once the date is put right. No count is affected.
- **When is a server expected if its report is both too long and in the future, and its service is idle?** From that report's start, as for `future`. The ticket only excuses `future` there, but expecting it at once would leave the same false silence after a date that's behind. Its loss stops deploys meanwhile.

## Rules that must always hold
1. The remaining budget is exact. It's worked out from whole request counts, and never says that we can afford a failure that would break the promise.
2. A report counts once, however often and in whatever order it arrives, and one that was acknowledged survives a crash.
3. A server's silence shows as missing coverage, and never adds to the budget.
4. Nothing erases a recorded failure before its month is over, and least of all maintenance that's declared afterward.
5. A deploy is never allowed when the budget is spent, when it's burning fast, or when too little is known to tell.
6. A stranger can't add counts, change an objective or declare maintenance. A datagram without the right signature can't cause or lift a denial.
7. Within the month, no change alters past maintenance. Only a server's own signed sign-off shortens its past time on duty, and never at a second that's before its TO or has been reported on.
8. An admin's order is logged, whole, before it can take effect.
9. No deploy is allowed while a loss is under 600 seconds old, including a report that was too long, or while `clock_behind` applies. Neither affects another service.
10. No command clears a loss, and it survives a crash once its refusal has been sent.
11. Sending a counted or excused report again, unchanged, is never a conflict or a loss, in any order or after a crash.
12. Where a service has had no refusal, and no order but OBJECTIVE, the same reports and sign-offs give the same counts and coverage, however often and in whatever order they arrive, and across crashes. Of two versions of an earlier report, the first to arrive is counted, even if only one has `bye`.
13. A sign-off acts once, when it's counted or excused. It ends its server's duty at its TO, unless there's newer word of the server, and no earlier report brings the server back.
14. Sign-offs have no quota, and use up no retirements.
15. SERVERS changes nothing, and agrees with CHECK.
16. Only an admin can remove a service, and a removal that got `OK` survives a crash.
17. Removing a service changes nothing in another service's answer to CHECK or SERVERS.
18. A removed service doesn't count toward the 1,000, and doesn't stay in memory or on disk for good.
19. A wrong date that's put right within 24 hours erases no failure from the month, whatever reports arrive then or arrived earlier, and across restarts.
20. No report that begins before a removal makes its server expected after that removal.

## Other rules
- The month is thirty days. Like each burn window, it begins on a whole minute, so it's up to 59 seconds longer.
- A service has one objective. For another, such as latency, report under a second name.
- A new target applies to the whole month at once, so an admin can reopen deploys by lowering it.
- A service that has never reported can't be deployed, so its first release has to skip the check.
- Maintenance that's declared late excuses neither failures nor silence from before then, even if their reports are still on the way.
- A late report can add to its server's past time on duty, and any silence after it is then missing.
- All of a report's requests are put in the minute of its last second.
- A report's times are checked first, so a repeat can be refused as `too_long`, `future` or `too_old`.
- A report that's refused as `future` or `too_long` makes its server expected, from the time that README.md gives, unless it began before the month, or before a removal, or before the retirement or sign-off that ended the server's duty. If there's no room for the server, it's refused as `full` instead, which is a loss unless it's a repeat or all in maintenance.
- A loss that's dated over 30 seconds ahead of the clock neither shows nor denies, and the next loss for its reason replaces it.
- A late report from before a server's retirement doesn't bring it back, whether it's accepted or refused. If the server was off duty when an accepted one began, it counts as on duty from there until its next stint, or else until it was last retired, but not past a removal.
- A late report from after a sign-off puts its server on duty in the same way.
- If a counted sign-off's TO is still ahead, then EXPECT, or a refusal as `future` or `too_long` of a report that begins at or after that TO, keeps the server on duty with no break. A refusal doesn't if the report begins before a removal.
- An EXPECT under a date far in the future wins over that server's sign-offs until then, so it needs RETIRE or a new name.
- A refused report that began before the month only wins over a sign-off if its server already held a place. That takes a clock that's set back.
- If the collector's clock is set back, counts that are now in the future stay in the month and in every burn window.
- A report that has expired is new if it's accepted again. Losses are only ever replaced, unless their service has been removed. Whether a server's last report had `bye`, and when there was last word of it, are kept for as long as its place.
- The log has an admin's order in its plainest spelling. If it's refused, a second line says why. A stranger's orders aren't logged.
- REMOVE retires each server that isn't retired already, even one that has signed off or has had its 999 retirements. One that's retired already is left alone, so that reusing a service's name doesn't hold old places for good.
- Once a name has been added again, a report from while it was removed is treated like any late report.
- A removed service's data expires when it would have anyway, and so do its losses, its removals and the times that its clock is judged by. So none of it goes while no server of any service reports.
- A name's case matters.
- Of two episodes with as many failures, the later is listed first.
