# Reviews

## 2027-01-07, at 32a3394 (after REMOVE)
I found two small bugs. Neither loses a count or gives a wrong budget.

**Tried on the built program:** odd numbers, times, lines and datagrams; a REMOVE that's cut off before its newline; strangers; 400 shuffled sets of reports and sign-offs, with repeats, crashes and removals among them; three admins racing with reports and `kill -9`; a second collector on the same data; data that's cut short, altered, linked, or deleted while in use; the previous build's data; a whole month, 10,000 servers, 1,000 windows, 2 million gaps and 20,000 removed services; floods of CHECK; and short memory. **Tried with the real main on a simulated clock:** wrong dates, expiry, and the gaps that README.md and NOTES.md name.

Below, reports are signed, times are in seconds from T, and each case begins with `OBJECTIVE shop 99.9`.

### Bugs
**1. A report from before a removal can put a server of the removed service back on duty.**
- Input: at T, `shop web T-5 T 50000 0` and `RETIRE shop web`. The server runs again for a moment, but its report is held up. At T+200, `REMOVE shop` and `OBJECTIVE shop 99.9`. Then `shop web T+190 T+195 10 0` arrives.
- Right answer: `web` is `off_duty`, and CHECK says `DENY no_servers`, as it does with `RETIRE shop web` in place of those two orders. The ticket says that a removed service's servers are no longer expected. README.md says that they come back as they do after RETIRE, and called it tested that an earlier report doesn't bring one back.
- It did: `web` is `on_duty` with no end, and CHECK says `ALLOW` with nothing running. At T+800, with a new server reporting, it says `DENY low_coverage silent`, and `web` is missing for 545 seconds, which a RETIRE then won't clear. The same happens if `web` had never been heard from before the removal.
- Such a report can also make all of the removed time missing. At T, send `shop web T-200 T-100 50000 0 bye` and `REMOVE shop`. A day later, send `OBJECTIVE shop 99.9` and `shop web T+86395 T+86400 50000 0`, and CHECK says `ALLOW`. After `shop web T-50 T-45 10 0`, it says `DENY low_coverage silent` with `missing=86385`. README.md says that this time is "neither counted nor missing" until the reports from that time are sent.
- NOTES.md's lines on late reports allow both, so it and README.md disagree.

**2. After the clock steps back by under a minute, CHECK can miss a loss or a removal.** I saw this on the simulated clock.
- Input: at T, `shop web T-100 T-50 50000 0`. Set the clock to T-45, and send `shop web T-60 T 0 5000`.
- Right answer: `ERR future`, since it ends 45 seconds ahead. Or, if it's refused as `overlap`, it's a loss that's dated at the collector's time, and CHECK says `DENY lost_reports` (README.md, and rule 9).
- It did: `ERR overlap`, and then `ALLOW` with no `lost` line. The denial only came once the clock had caught up to within 30 seconds of T.
- Likewise, after `REMOVE shop` and `OBJECTIVE shop 99.9` at T-45, `web` is still `on_duty` and CHECK says `ALLOW`, where it should say `DENY no_servers`.

### For the owner to decide
Each of these looks deliberate, and most are documented. I saw each happen, and each could hurt a user.

**`ALLOW` while failures go unseen**
- Reports that are refused while a service is removed leave no trace. After a minute with 5,000 failures between REMOVE and OBJECTIVE, CHECK said `ALLOW`, `bad=0` and `missing=0`. README.md tells servers to try again only after `down` or `future`.
- If two processes share a name, `web T-8 T-3 0 5000` after `web T-10 T 1000 0` gets `OK` and is dropped. Once that name has had a report accepted under a date far ahead, even a repeat with the same TO is.
- Of two versions of an earlier report, one with `bye`, the order of arrival decides between `ALLOW` and `DENY`. You've settled this one.
- A loss stops denying after 600 seconds, though its failures were never counted.
- A new server whose reports are all malformed, as with times in milliseconds, doesn't show without EXPECT.
- A lone server that died as a day's maintenance began still passes 50 seconds after it ends.
- When memory is short, reports get `ERR down`, which isn't a loss, so CHECK says `ALLOW` until the silence is due. REMOVE of a service with 9,000 servers then had its connection reset. This one isn't documented.

**A wrong date on the collector**
- With the clock 40 days ahead for an hour, one report under that date, for any service, lets expiry erase every service's month. A budget of -4,995 came back as 50.
- Successes that were accepted under a date ahead stay in every burn window. With 10 million of them, 5,000 failures in five seconds showed as `5m=0.49` and `ALLOW`.
- With the clock ten minutes behind, one late report lifted `clock_behind`, while a report of 5,000 failures was being refused as `future`.
- A REMOVE with the clock a day behind erases that day's silence. One with the clock a day ahead leaves the servers on duty and the maintenance in place, once the date is put right and the name is added again.
- An EXPECT under a date far ahead makes that server's sign-offs do nothing, even after REMOVE and OBJECTIVE.

**Reusing a service's name**
- It inherits the last one's spent budget, losses and silence (the open question in NOTES.md), and its servers' places, so after 10,000 servers a new one gets `ERR full`.
- A server that's running at REMOVE can't report the seconds since its last report, or sign off. They show as missing for the next user of the name, whose first CHECK was `DENY low_coverage silent`.
- If the new user sends EXPECT, as README.md advises, and the old server's refused sign-off then arrives, all of the removed time is missing.
- After 999 removals of one service and server in a month, RETIRE gets `ERR full`.

**Removed services that stay** (rule 18)
- One was still stored 400 days later, as no service had reported. Expiry also never runs on a collector that's restarted more often than hourly, which isn't documented.

### What's called proved
In a scratch copy, `stet prove` still passed with these four slips in at once, so README.md no longer calls their rules wholly proved:
- Expiry takes away every service's objective.
- Any report sets the time of "the latest report" to the year 10000.
- A refused report from before a retirement brings its server back.
- Every accepted report is answered with `ERR down`.
