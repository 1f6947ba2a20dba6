# Reviews

## 2027-01-07, at 32a3394 (after REMOVE)
I found two small bugs. Neither loses a count or gives a wrong budget.

**Tried on the built program:** odd numbers, times, lines and datagrams; a REMOVE that's cut off before its newline; strangers; 400 shuffled sets of reports and sign-offs, with repeats, crashes and removals among them; three admins racing with reports and `kill -9`; a second collector on the same data; data that's cut short, altered, linked, or deleted while in use; the previous build's data; a whole month, 10,000 servers, 1,000 windows, 2 million gaps and 20,000 removed services; floods of CHECK; and short memory. **Tried with the real main on a simulated clock:** wrong dates, expiry, and the gaps that README.md and NOTES.md name.

Below, reports are signed, times are in seconds from T, and each case begins with `OBJECTIVE shop 99.9`.

### Bugs
**1. A report from before a removal can put a server of the removed service back on duty.**
- Input: at T, `shop web T-5 T 50000 0` and `RETIRE shop web`. The server runs again for a moment, but its report is held up. At T+200, `REMOVE shop` and `OBJECTIVE shop 99.9`. Then `shop web T+190 T+195 10 0` arrives.
- Right answer: `web` is `off_duty`, and CHECK says `DENY no_servers`, as it does with `RETIRE shop web` in place of those two orders. The ticket says that a removed service's servers are no longer expected. README.md says that they come back as they do after RETIRE, and called it tested that an earlier report doesn't bring one back.
- It did: `web` is `on_duty` with no end, and CHECK says `ALLOW` with nothing running. At T+800, with a new server reporting, it says `DENY low_coverage silent`, and `web` is missing for 545 seconds, which a RETIRE then won't clear. The same happens if `web` had never been heard from before the removal.
- Such a report can also make all of the removed time missing. At T, send `shop web T-200 T-100 50000 0 bye` and `REMOVE shop`. A day later, send `OBJECTIVE shop 99.9` and `shop web T+86395 T+86400 50000 0`, and CHECK says `ALLOW`. After `shop web T-50 T-45 10 0`, it says `DENY low_coverage silent` with `missing=86385`. README.md says that this time is "neither counted nor missing" until the reports from that time are sent.
- NOTES.md's lines on late reports allow both, so it and README.md disagree.

**2. After the clock steps back by under a minute, CHECK can miss a loss or a removal.** I saw this on the simulated clock.
- Input: at T, `shop web T-100 T-50 50000 0`. Set the clock to T-45, and send `shop web T-60 T 0 5000`.
- Right answer: `ERR future`, since it ends 45 seconds ahead. Or, if it's refused as `overlap`, it's a loss that's dated at the collector's time, and CHECK says `DENY lost_reports` (README.md, and rule 9).
- It did: `ERR overlap`, and then `ALLOW` with no `lost` line. The denial only came once the clock had caught up to within 30 seconds of T.
- Likewise, after `REMOVE shop` and `OBJECTIVE shop 99.9` at T-45, `web` is still `on_duty` and CHECK says `ALLOW`, where it should say `DENY no_servers`.

### For the owner to decide
Each of these looks deliberate, and most are documented. I saw each happen, and each could hurt a user.

**`ALLOW` while failures go unseen**
- Reports that are refused while a service is removed leave no trace. After a minute with 5,000 failures between REMOVE and OBJECTIVE, CHECK said `ALLOW`, `bad=0` and `missing=0`. README.md tells servers to try again only after `down` or `future`.
- If two processes share a name, `web T-8 T-3 0 5000` after `web T-10 T 1000 0` gets `OK` and is dropped. Once that name has had a report accepted under a date far ahead, even a repeat with the same TO is.
- Of two versions of an earlier report, one with `bye`, the order of arrival decides between `ALLOW` and `DENY`. You've settled this one.
- A loss stops denying after 600 seconds, though its failures were never counted.
- A new server whose reports are all malformed, as with times in milliseconds, doesn't show without EXPECT.
- A lone server that died as a day's maintenance began still passes 50 seconds after it ends.
- When memory is short, reports get `ERR down`, which isn't a loss, so CHECK says `ALLOW` until the silence is due. REMOVE of a service with 9,000 servers then had its connection reset. This one isn't documented.

**A wrong date on the collector**
- With the clock 40 days ahead for an hour, one report under that date, for any service, lets expiry erase every service's month. A budget of -4,995 came back as 50.
- Successes that were accepted under a date ahead stay in every burn window. With 10 million of them, 5,000 failures in five seconds showed as `5m=0.49` and `ALLOW`.
- With the clock ten minutes behind, one late report lifted `clock_behind`, while a report of 5,000 failures was being refused as `future`.
- A REMOVE with the clock a day behind erases that day's silence. One with the clock a day ahead leaves the servers on duty and the maintenance in place, once the date is put right and the name is added again.
- An EXPECT under a date far ahead makes that server's sign-offs do nothing, even after REMOVE and OBJECTIVE.

**Reusing a service's name**
- It inherits the last one's spent budget, losses and silence (the open question in NOTES.md), and its servers' places, so after 10,000 servers a new one gets `ERR full`.
- A server that's running at REMOVE can't report the seconds since its last report, or sign off. They show as missing for the next user of the name, whose first CHECK was `DENY low_coverage silent`.
- If the new user sends EXPECT, as README.md advises, and the old server's refused sign-off then arrives, all of the removed time is missing.
- After 999 removals of one service and server in a month, RETIRE gets `ERR full`.

**Removed services that stay** (rule 18)
- One was still stored 400 days later, as no service had reported. Expiry also never runs on a collector that's restarted more often than hourly, which isn't documented.

### What's called proved
In a scratch copy, `stet prove` still passed with these four slips in at once, so README.md no longer calls their rules wholly proved:
- Expiry takes away every service's objective.
- Any report sets the time of "the latest report" to the year 10000.
- A refused report from before a retirement brings its server back.
- Every accepted report is answered with `ERR down`.

## 2027-01-07, at 01d5204 (a second look at the same code)
I found two more bugs. Both outlast a wrong date on the collector, and I saw both with the real main on a simulated clock. I found none while the date has always been right. I didn't retry the cases above, or check what's called proved.

**Tried on the built program:** README.md's example; data from three builds from before sign-offs; 1,000 services with a count in every hour of the month; 10,000 servers reporting against 1,000 windows; 25 stops and crashes under load, with the store's log being rewritten; writes that fail for a while; a log that's stalled, closed or full; strangers who guess tokens, replay reports or don't read their replies; times at the edges of RFC 3339; and EXPECT beside a sign-off. **On the simulated clock:** a date that's behind at the first report or at an order, and what's left long after a date has been put right.

**Expiry, on the built program and the real clock:** it ran for over an hour on data that a scratch build had dated 32 days back, with 600,000 sign-offs and 3,601 removed services. That all went within 20 seconds of the hour. Memory fell from 54 MB to 11 MB and the store's log from 49 MB to under 1 MB, and no report waited over 15 ms.

Cases are written as above.

### Bugs
**3. After one report under a date far ahead, a new server with a fast clock goes unseen, in every service and for months.**
- Input: `OBJECTIVE other 99`. With the clock a year ahead, one report for `other` is accepted. Put the clock right, send `REMOVE other`, and restart. T is 90 days later. At T, send `shop web T-5 T 50000 0`, and from a new server that's eight hours fast, `shop web2 T+28795 T+28800 0 5000`. At T+200, send `shop web T T+200 50000 0` and `shop web2 T+28800 T+29000 0 5000`. Both of `web2`'s get `ERR future`.
- Right answer: `DENY low_coverage silent`, with `missing server=web2 seconds=140 recent=140`. That's what a collector that never had the wrong date says. SPEC.md says that silence is reported as missing, and NOTES.md that a refusal as `future` makes its server expected, with exceptions that don't apply here.
- It did: `ALLOW`, with `bad=0` and `missing=0`, while all of `web2`'s requests were failing. SERVERS has it as `off_duty`.
- NOTES.md's line on a clock that's set back can be read to allow this. But the clock has been right for 90 days, the report was another service's, and "What `ALLOW` can miss" doesn't list it.

**4. If the date is behind when a new collector gets its first report, deploys are denied for weeks after it's put right.**
- Input: no report has been accepted yet, and the clock is at T minus ten days. `shop web T-5 T 50000 0` gets `ERR future`. Put the clock right, and send it again, as README.md says to. It gets `OK`.
- Right answer: `ALLOW` with `missing=0`, since the server has reported on every second that it has run. NOTES.md says that a refused report makes its server expected "not from the wrong date". That is the answer if `shop web T-10 T-5 50000 0` was accepted first.
- It did: `DENY low_coverage silent`, with `missing server=web seconds=863940`, for ten days before the server existed. RETIRE, REMOVE and OBJECTIVE don't clear them. With the clock a year behind, the whole month was missing.
- A collector that has been idle does the same. With its latest report ten days old and its clock five days behind, a new server was missing for five days.

### For the owner to decide
I saw each of these happen, and the last review doesn't list them.

**`ALLOW` while failures go unseen**
- A report that's refused as `too_long` can never be counted, but isn't a loss. When one of 25 servers stalled for 301 seconds and then reported 5,000 failures, CHECK said `ALLOW` and `bad=0`, with only a `missing` line. README.md says to begin each report where the last ended, and not what to do after `too_long`.
- In a restart under one name, an EXPECT for the new process is undone by the old one's sign-off, if its TO is later. The new one never reported, and 75 seconds on, CHECK said `ALLOW` and `missing=0`. README.md says to send EXPECT for each server, and not to wait for that sign-off.
- With the clock an hour behind, `MAINTENANCE shop now …` excused the past hour's silence, and 5,000 failures from then that arrived afterward. `DENY` became `ALLOW`, and stayed so once the clock was right.

**`DENY` for a service that's well**
- An EXPECT with the clock ten days behind leaves ten days missing, as in bug 4.
- A short job whose clock is slow can't sign off after EXPECT. `EXPECT shop job` at T, and then `shop job T-10 T-5 50000 0 bye`, got `OK` and left it on duty and missing.
- A report that was refused as `future` can be replayed to undo RETIRE, for as long as it begins after the retirement. One from a day ahead put its server back on duty, and CHECK said `DENY low_coverage silent`. So a stranger who overheard it can stop deploys.

**The log** (rule 8)
- An order can take effect and never be logged. With the log's reader stalled and then `kill -9`, 63 of 2,002 orders had no line. One was `OBJECTIVE shop 1`, which was still in force after the restart. If the log is a closed pipe or a full device, orders get `OK` too. README.md only warns of a reader that falls behind.

**Strangers**
- Each connection that asks for SERVERS of 10,000 servers, and doesn't read the reply, holds about 0.7 MB. With 1,200 of them, the collector grew from 11 MB to 900 MB. With `STET_MEMORY=256M`, from about 300 on, others' CHECKs of that service were often reset. Reports and a small service's CHECK still worked.
