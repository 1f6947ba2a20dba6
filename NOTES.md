# Notes

## Rules that must always hold
1. The remaining budget is exact. It's worked out from whole request counts, and never says that we can afford a failure that would break the promise.
2. A report counts once, however often and in whatever order it arrives, and across crashes. Sending a counted or excused report again, unchanged, is never a conflict or a loss.
3. Where a service has had no refusal, and no order but OBJECTIVE, the same reports and sign-offs give the same counts and coverage, whatever their order, their repeats and the crashes between them. Of two versions of an earlier report, the first to arrive is counted, even if only one has `bye`.
4. A report or a removal that got `OK` survives a crash, and so does a loss whose refusal has been sent.
5. A server's silence shows as missing coverage, and never adds to the budget.
6. Nothing erases a recorded failure before its month is over. That includes maintenance that's declared afterward, and a wrong date that's put right within 24 hours, whatever reports arrive then or arrived earlier, and across restarts.
7. Within the month, no change alters past maintenance. Only a server's own signed sign-off shortens its past time on duty, and never at a second that's before its TO or has been reported on.
8. A deploy is never allowed when the budget is spent, when it's burning fast, or when too little is known to tell. So none is allowed while `clock_behind` applies, or while a loss of any kind is under 600 seconds old, and no command clears a loss.
9. A stranger can't add counts, change an objective, declare maintenance or remove a service. A datagram without the right signature can't cause or lift a denial.
10. An admin's order is sent to the log, whole, before it can take effect.
11. A sign-off acts once, when it's counted or excused. It ends its server's duty at its TO, unless the server has a newer sighting. It has no quota, and uses up no retirement.
12. No report that begins before a sign-off's TO, or before a removal, makes its server expected again after that.
13. SERVERS changes nothing, and agrees with CHECK.
14. A service's losses, its `clock_behind` and its removal change nothing in another service's answer to CHECK or SERVERS.
15. A removed service doesn't count toward the 1,000, and doesn't stay in memory or on disk for good.

## Other rules
### Budgets
- The month, like each burn window, begins on a whole minute, so it's up to 59 seconds longer.
- A service has one objective. For another, such as latency, report under a second name.
- A new target applies to the whole month at once, so an admin can reopen deploys by lowering it.
- Maintenance that's declared late excuses neither failures nor silence from before then, even if their reports are still on the way.
- Of two episodes with as many failures, the later is listed first.

### Reports
- A report's times are checked first, so a repeat can be refused as `too_long`, `future` or `too_old`.
- A report that has expired is new if it's accepted again.
- A loss that's dated over 30 seconds ahead of the clock neither shows nor denies, and the next loss for its reason replaces it.

### Time on duty
- If a server was off duty when an accepted late report began, even by a sign-off, it counts as on duty from there until it next came on duty, or else until it was last retired, but not past a removal. Any silence in that time is missing.
- A report that's refused as `future` or `too_long` doesn't make its server expected if it began before the month, before a removal, or before the retirement or sign-off that ended the server's duty. Otherwise, if there's no room for the server, it's refused as `full` instead.
- If a counted sign-off's TO is still ahead, then EXPECT, or a refusal as `future` or `too_long` of a report that begins at or after that TO, keeps the server on duty with no break. A refusal doesn't if the report begins before a removal.
- A refused report that began before the month only wins over a sign-off if its server already held a place. That takes a clock that's set back.
- Whether a server's last report had `bye`, and its latest sighting, are kept for as long as its place.
- REMOVE retires each server that isn't retired already, even one that has signed off. One that's retired already is left alone, so that reusing a service's name doesn't hold old places for good.

### Names and the log
- A name's case matters.
- The log has an admin's order in its plainest spelling. If it's refused, a second line says why. A stranger's orders aren't logged.
