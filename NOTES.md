# Notes

## Open questions
SPEC.md is a brief, so these were decided without the owner.

- **When is a deploy allowed?** Only while at least one more failure can be afforded, the budget isn't burning fast, and enough of the servers' time is covered by reports. So a service that has never reported can't be deployed, and its first release has to skip the check.
- **What happens to maintenance that's declared late?** It begins when it's declared. The part that has passed is ignored, so it excuses neither failures nor silence, even if their reports are still on the way.
- **How long is a month?** Thirty days.

## Rules that must always hold
1. The remaining budget is exact. It's worked out from whole request counts, and never says that we can afford a failure that would break the promise.
2. A report counts once, however often and in whatever order it arrives, and one that was acknowledged survives a crash.
3. A server's silence shows as missing coverage, and never adds to the budget.
4. Nothing erases a recorded failure before its month is over, and least of all maintenance that's declared afterward.
5. A deploy is never allowed when the budget is spent, when it's burning fast, or when too little is known to tell.
6. A stranger can't add counts, change an objective or declare maintenance.
