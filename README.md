# Error Budget Keeper

This program tells a release script whether a service has been reliable enough to deploy.

A team promises that some share of its requests will succeed over a rolling month of 30 days. That promise is the service's *objective*, and the failures that it permits are the *error budget*. With a target of 99.9% and 50,000 requests, the budget is 50 failures, so after 20 there are 30 left. The *burn rate* says how quickly the budget is being spent.

Each of the service's servers sends this program, the *collector*, a *report* of its good and bad requests every few seconds, over UDP. A server is *on duty* while its reports are expected, and any silence in that time is *missing*, and never counts as success. Admins give *orders* over TCP, such as to set an objective or to declare maintenance, which is left out of the budget. A release script sends CHECK, and is denied if the budget is spent, if it's burning fast, or if too little is known to tell.

## Try it
Build it with `stet build`. Then run this in bash, from the same folder. It needs `openssl`.

```bash
export ADMIN_TOKEN=$(openssl rand -hex 16) REPORT_KEY=$(openssl rand -hex 16)
ADMIN_TOKENS=ann:$ADMIN_TOKEN tmp/main --listen 127.0.0.1:7400 --reports 127.0.0.1:7401 \
  --data "$(mktemp -d)" &
collector=$!
sleep 1

# An admin promises that 99.9% of the shop's requests will succeed.
exec 3<>/dev/tcp/127.0.0.1/7400
printf 'AUTH %s\nOBJECTIVE shop 99.9\n' "$ADMIN_TOKEN" >&3
head -n 2 <&3

# A server reports its last five seconds.
now=$(date +%s)
report="shop web-1 $((now - 5)) $now 49980 20"
signature=$(printf %s "$report" | openssl dgst -sha256 -hmac "$REPORT_KEY" -r | cut -c 1-64)
exec 4<>/dev/udp/127.0.0.1/7401
echo "$report $signature" >&4
timeout 5 head -n 1 <&4

# A release script deploys only if the first line is ALLOW.
exec 5<>/dev/tcp/127.0.0.1/7400
echo "CHECK shop" >&5
answer=$(timeout 10 sed '/^END$\|^ERR/q' <&5)
echo "$answer"
[ "$(head -n 1 <<<"$answer")" = ALLOW ] && echo "deploying"

kill "$collector"
```

It prints this, with another time in the fourth line. The collector's log goes to standard error.

    listening on 127.0.0.1:7400
    OK
    OK
    OK shop web-1 1799236795
    ALLOW
    objective target=99.9% min_coverage=95%
    requests good=49980 bad=20
    excused good=0 bad=0
    budget allowed=50 remaining=30
    burn 5m=0.40 30m=0.40 1h=0.40 6h=0.40 3d=0.40
    alarms none
    coverage window=30d expected=0 missing=0
    coverage window=5m expected=0 missing=0
    END
    deploying

`ADMIN_TOKENS` holds `name:token` pairs, separated by commas. `REPORT_KEY` is at least 16 bytes. `--data` is the folder where everything is saved, so give a real collector one that lasts.

**Listen only on a private network that you trust,** and read [Known limits](#known-limits) before you rely on it.

## Reports, over UDP

    SERVICE SERVER FROM TO GOOD BAD SIGNATURE

These are the requests that finished from FROM up to, but not including, TO. Both are in Unix seconds. SIGNATURE is the HMAC-SHA-256 of the text before its space, keyed with `REPORT_KEY`, in hex. A datagram without the right one is ignored.

Give each process a SERVER name of its own. Begin each report where the last ended, and send one even if there were no requests. The reply is `OK SERVICE SERVER FROM` once the report is on disk. Until then, send the same report again: it counts once, and may come in any order and up to 30 days late. A refusal is `ERR reason SERVICE SERVER FROM`, or just `ERR malformed`. After `down` or `future`, try again later.

After `too_long`, split the report into parts of at most 300 seconds, each beginning where the last ended. Send those, and not the long one again. Put each request in just one part, or all of them in the same part if you can't tell when they finished, and any `bye` on the last. So `web 1000 1301 0 5000` can become `web 1000 1300 0 5000` and `web 1300 1301 0 0`.

A report is a repeat if its server has already reported on all of its seconds, and is refused as `overlap` if on only some. A repeat is refused as `conflict` if it has the same TO as its server's counted or excused report that ends last, but another FROM or other counts, or if only one of the two has `bye`. Every other repeat is acknowledged and ignored.

### Stopping a server
A server signs off by marking its final report with `bye`, which the signature covers:

    SERVICE SERVER FROM TO GOOD BAD bye SIGNATURE

1. Stop taking requests, and finish those that have begun.
2. Send one more report, with `bye`, from where the last one ended. It has to cover at least a second, even if there were no requests. Don't add `bye` to a report that has been sent already.
3. Send it again, along with any earlier report that has no `OK` yet, until each has one. Then exit.

**A server that dies without signing off still needs RETIRE,** and is missing until then.

A sign-off is counted, excused or refused like any report. Once it's counted or excused, however late, the server is off duty from its TO until the next second that it has such a report on. That time is neither expected nor missing. Gaps before TO stay missing until their reports arrive. A repeat or a refused sign-off signs nobody off.

The name comes back by EXPECT, or by a report that begins at or after that TO. A newer *sighting* of the server wins, so a sign-off ends no duty if either of these sightings had already happened, at or after its TO by the collector's clock:
- an EXPECT of that server
- a refusal as `future` or `too_long` of one of its reports that begins at or after both that TO and any earlier retirement. A later RETIRE doesn't change that.

## Commands, over TCP
| Command | What it does |
|-|-|
| `CHECK service` | Says whether a deploy is allowed. It needs no token. |
| `SERVERS service` | Lists its servers. It needs no token. |
| `AUTH token` | Signs an admin in, for the commands below. |
| `OBJECTIVE service target [min_coverage]` | Adds a service, or replaces its objective. Both are percentages, with up to four decimal places. `min_coverage` is 95 if it's left out. |
| `REMOVE service` | Removes a service, even if its servers are still running. |
| `MAINTENANCE service from to` | Declares maintenance. A time is RFC 3339, or `now`. The part that has passed is ignored, and the reply gives the rest. |
| `CANCEL service from to` | Calls off any maintenance between those times that hasn't passed. |
| `EXPECT service server` | Expects reports from a server from now on. Its first report does that too. |
| `RETIRE service server` | Stops expecting them, until it reports again. |

The reply is one line, `OK …` or `ERR reason`, except that an answer to CHECK or SERVERS runs to `END`. src/refusal.stet explains each reason but `down`, which means that a change may or may not have been saved. The connection closes after `down`, `bad_token`, `unknown_command` or a line of over 1,024 bytes.

### Removing a service
After REMOVE, a service has no objective, and no longer counts toward the 1,000. Its reports, and every command on it but OBJECTIVE, get `ERR unknown_service`. Its servers are retired, and its maintenance to come is called off.

OBJECTIVE can add the name again at any time, if there's room, with the target and the minimum coverage of that order alone. A server then comes back by EXPECT, or by a report that begins at or after the removal. A report that begins earlier still counts, but puts its server on duty until that removal at the latest, even if the server was retired, signed off or unknown, and however often the service has been removed since.

**Removing a service doesn't erase its month.** If the name is added again, its requests, missing seconds, past maintenance and losses still count until they're 30 days old, so a spent budget stays spent. To start clean, use a new name. A removed service's data expires like any other, after 31 days, and then nothing of it is left. That needs a report from some other service, to confirm the date.

## Reading a CHECK
The first line is `ALLOW`, or `DENY` with one or more reasons:

| Reason | Meaning |
|-|-|
| `no_requests` | No request has been counted this month. So a new service's first release has to skip the check. |
| `exhausted` | The budget can't afford another failure. |
| `burning` | The fast or the medium alarm is raised. |
| `no_servers` | No server is expected to report. |
| `low_coverage` | Reports cover less than `min_coverage` of the month. |
| `silent` | They cover less than that of the last five minutes that are due. |
| `lost_reports` | A loss is less than 600 seconds old. |
| `clock_behind` | The report that the service counted or excused most recently, in order of arrival, ends over 30 seconds ahead of the collector's clock. |

- **requests** are the month's, and **excused** are those left out because all of their report was in maintenance.
- **budget**: `allowed` is the share of `requests` that may fail, rounded down. `remaining` is that minus `bad`, and can be negative.
- **burn** is the share that failed in each window, divided by the share that may. At 1, the budget lasts exactly the month. It's `none` if there were no requests.
- **alarms**: `fast` is a burn of at least 14.4 over both 1h and 5m, `medium` is 6 over 6h and 30m, and `slow` is 1 over 3d and 6h. A short window with no requests doesn't clear an alarm.
- **coverage** is in seconds, added up over the servers, without maintenance. A second is due a minute after it has passed.
- **episode** lines, as in `episode from=… to=… good=0 bad=1000`, are the five with the most failures. An episode is a run of minutes that missed the target, with lulls of up to five minutes.
- **missing** lines, as in `missing server=web-2 seconds=3600 recent=300`, name each server with a gap.
- **lost** lines, as in `lost reason=conflict server=web at=2027-01-06T12:00:05Z`, give this month's latest loss for each reason, in alphabetical order. A loss is a report that was refused as `conflict`, `full`, `overlap` or `too_long`, unless all of it was in maintenance when it arrived, or it's a repeat that's no conflict. It's dated at its TO, or at the collector's time if that's earlier, and on a tie the first to arrive is kept. It changes no counts, coverage or time on duty, except that `too_long` makes its server expected.
- **maintenance** lines give this month's windows, and those to come.

### After `lost_reports`
Some requests weren't counted, and may have failed, so look at the server in each `lost` line before you trust the budget. Only the latest loss for each reason is shown, so look in the other servers' logs for refusals too.
- **`conflict` or `overlap`:** two processes probably share that name, so give each its own. Otherwise, the server changed a report before sending it again, or didn't begin one where the last ended.
- **`full`:** the service has 10,000 server names. Give the new process the name of one that has stopped, and RETIRE those that died without signing off. A place is free 31 days after the retirement or the sign-off's TO.
- **`too_long`:** the server stalled, or reports too seldom. Have it split that report, as above, so that its requests are counted. That doesn't end the denial any sooner.

No command clears a loss. The denial ends once the latest is 600 seconds old, and its line stays for the month.

### After `clock_behind`
Check the collector's clock. If it's behind, put it right, which lifts the denial. Then wait for the servers to resend what was refused as `future`, since CHECK hasn't seen those failures. If the clock is right, it was ahead earlier, and the service's next counted or excused report lifts the denial. A repeat doesn't.

## Reading SERVERS
It lists each server that holds one of the service's 10,000 places, in the order of their names:

    servers known=2 on_duty=1
    server name=new state=on_duty last=2027-01-06T12:00:00Z missing=0
    server name=old state=signed_off last=2027-01-06T11:55:00Z missing=0
    END

- **state** is `on_duty` if it's on duty now. Otherwise it's `signed_off` if its counted or excused report that ends last has `bye`, and else `off_duty`.
- **last** is that report's TO, or `none` if no such report ends after the month's start.
- **missing** is its missing seconds this month, as in CHECK.

## A wrong date
**A wrong date that's put right within 24 hours expires nothing from the true month,** whatever reports arrive, and across restarts. Data is removed, hourly, once it's 31 days older than the clock, the latest report from any server, and the *trusted date*. That moves on with the time that the collector has run for, and only follows a jump ahead once that has lasted for over a day. The collector reads and saves the date once a minute.

**A report that's refused as `future` or `too_long` makes its server expected.** But the collector can't always tell whose clock is wrong, so it goes by the service's own latest counted or excused report. If that ended in the last ten minutes, or at most 30 seconds ahead, it *vouches* for the clock, and the server is expected from now. Otherwise it's expected from the refused report's FROM, if that's later, whichever of the two refusals it got. A report that ends further ahead is the latest only until another is counted or excused.

## Quotas
A name has 1 to 100 letters, digits, dots, dashes or underscores. A report covers at most five minutes, ends at most 30 seconds ahead of the collector's clock, and has counts of at most 100,000,000.

There may be 1,000 services, each with 10,000 servers and 1,000 maintenance windows. Servers that are off duty and old windows count toward these until they expire. A server may be retired 999 times. A REMOVE that ends its duty, even one that a late report shows, counts as one of those, but is never refused for that.

There's no quota on gaps between a server's reports, on sign-offs or on removed services, and a sign-off uses up no retirement.

## Known limits
### Security and the log
- Nothing is encrypted, and anyone who can connect may send CHECK or SERVERS.
- There's one key, so any server can report for any service.
- Replies aren't signed, so a forged `OK` can stop a retry.
- A report that's overheard can be replayed, and is treated as if its server had sent it again. So replaying one that was refused as `future` can undo RETIRE, if it begins at or after the retirement.
- An order can get `OK` and never be logged, if the log is closed or full, or if whatever reads it falls behind.

### What `ALLOW` can miss
- Only a repeat with the same TO as its server's last report is compared. If two processes share a name, and one's reports stay within seconds that the other has already passed, its failures are acknowledged and ignored.
- Of two versions of an earlier report, the first to arrive is counted, even if only one has `bye`. The other is acknowledged and ignored, so the order in which they arrive decides the counts, and whether the server signed off.
- A deploy needs no recent report while no second is due. So servers that died during maintenance pass until a minute after it ends, and so does a lone server for a minute after EXPECT.
- A report that was excused stays so after CANCEL, even if its seconds were still ahead.
- A removed service's reports are refused, and aren't losses. If its name is added again, that time is neither counted nor missing, until its servers send those reports again.
- When memory is short, reports get `ERR down`, which isn't a loss. CHECK only shows that once the silence is due.
- Only EXPECT reveals a new server with a wrong key, malformed reports or a clock that's over a month behind. So send EXPECT for each server that you start.
- Without EXPECT, a server with a fast clock doesn't show at once if no report vouches for the clock, as when it's the only server. It shows once it's refused while one does, or once its FROM has passed.
- An old process's sign-off undoes an earlier EXPECT for a replacement of the same name. So give the replacement a new name, or send EXPECT after that sign-off.

### What can deny a healthy service
- A short job with a slow clock can't sign off after EXPECT, since its TO is no later than the EXPECT. It stays on duty, and is missing until it's retired.
- If a `too_long` report's TO is still ahead, each time that it's sent or replayed starts the 600 seconds of `lost_reports` again.

### While the collector's date is behind
- Orders go by the clock, right or wrong. So MAINTENANCE and REMOVE excuse the past, and EXPECT leaves it missing.
- A refused report still leaves silence from the wrong date if a report vouches for that date. That happens when a machine starts with the time at which it stopped, or if a server that shares the date has a report counted.
- A late report can lift or prevent `clock_behind` while the clock is still wrong, since the rule goes by the report that arrived last. A clock that lags without going back can escape it too.
- If the clock steps back by under a minute, changes keep to the old time until it catches up, while CHECK goes by the new one. So for that long, CHECK can miss a loss, a retirement or a removal.

### After the collector's date was ahead
- Whenever the clock is set back, counts that are then in the future stay in the month and in every burn window. So successes that were accepted under a date ahead dilute every burn window until that date has passed.
- A report that was accepted under that date stays the one that repeats are compared with. Until then, a second process with its server's name causes no `conflict`, though an `overlap` still shows. Give the server a new name.
- An order goes by that date too. So an EXPECT wins over its server's sign-offs until then, and the server needs RETIRE or a new name.
- A loss under a wrong date replaces the one before it for its reason, and may then be dated too far ahead to show. The earlier loss's line and the rest of its denial are gone.
- A date that's ahead for over 24 hours can erase the month, if a report has ever been accepted with a date as far ahead. Two wrong dates count as one, unless the collector ran for a minute under the right date between them.
- The collector can't tell a wrong date from a long shutdown. So after either, old data may stay for up to three days longer, and hold its places. Those are days of running, and nothing expires in a run of under an hour.

### Time and memory
- CHECK reads all the gaps between a server's reports. 300,000 of them take about 20 MB, and 0.2 seconds.
- A month of sign-offs at one every two seconds, which is 1.3 million, takes about 60 MB, and up to half a second for CHECK or SERVERS.
- Each connection that leaves SERVERS of 10,000 servers unread holds about 0.7 MB.
- REMOVE takes 0.1 seconds for 10,000 servers, or 4 seconds if each has been retired 999 times, and other changes wait meanwhile.
- A name can be reused any number of times. But if the same server comes back each time, then tens of thousands of removals in a month slow them down. At 43,000, each takes half a second, and a start takes longer too.

## Upgrading
Data from every earlier build still opens. But an earlier build can't open data once a newer one has saved something that it doesn't know, so copy the data folder first if you may want to go back. Upgrade the collector before the servers, since an old one may refuse `bye` as `malformed`.

What an earlier build didn't record is only known from the upgrade on. Depending on its age, that means:
- Nothing expires for the first 50 hours.
- An earlier removal only holds for the servers that it retired.
- An earlier EXPECT or refusal doesn't win over a sign-off.
- A server's repeats are compared once it has sent a report that ends later than its others.
- A service's clock is judged from its next counted report on.

## What's proved, and what's only tested
**What's proved** holds for every input, and `stet prove` checks it.
- The budget, the burn rates, the coverage and the costliest episodes are worked out exactly from what's stored, and CHECK says `ALLOW` exactly when none of its reasons to deny applies.
- A report counts once, and only gets `OK` after the store has said that it's saved. Silence adds nothing to the budget, and shows as missing.
- No change lowers a count within its month, or puts a second that has passed into maintenance.
- A datagram changes nothing without the right signature, and nor does a connection without an admin's token.

**What's only tested** has been tried on examples, on generated inputs and against a plain model, and `stet test --scripts` runs those tests.
- Parsing, most of the replies' wording, the alarms' windows and thresholds, the answer to SERVERS and most quotas are only tested, and so is that each command does what it asks.
- That what was saved survives a crash or a disk fault is only tested, and so are races.
- That a wrong date of up to a day erases nothing is proved in parts, but only tested as a whole. That old data does get removed is only tested.

The next two sections give each in full, under the same subjects.

### What's proved, in full
The proofs take the word of Stet's libraries for the store, HMAC and the checking of tokens. They're about calls that don't panic, and "past" and "month" go by the collector's clock. A report or an order is taken as it was parsed.

What's said of new reports, repeats and time on duty relies on each server's stored spans and absences being in order and apart, and on its stored last report ending where they do. That's proved of an empty store and of every change, but isn't checked of the data that's found at a start.

**The answer to CHECK,** from what's stored:
- The counts for the month, for excused requests and for each burn window are the sums of the service's stored minutes from that window's start on.
- The remaining budget is exact: that many more of the requests could have failed with the promise kept, and one more couldn't. With no successes, there's no budget.
- Burn rates are exact, and an alarm is raised exactly when its windows reach its threshold.
- In both windows of coverage, `expected` counts each second, for each server, that's due, on duty and not in maintenance. `missing` counts those with no report. A server with even one missing second gets a `missing` line.
- The episodes are the month's five with the most failures, or all if there are fewer, in order and with their exact counts.
- Each kept loss that's dated from the month's start to 30 seconds ahead gets a `lost` line.
- The reply begins with `ALLOW` exactly when one more failure can be afforded, neither the fast nor the medium alarm is raised, a server is on duty, both coverages meet the minimum, and neither `lost_reports` nor `clock_behind` applies. Those two go by that service's own losses and reports. Otherwise it begins with `DENY`.
- The requests, excused, budget, coverage and missing lines have those numbers under the right labels.

**A report:**
- It's accepted exactly when its service has an objective, its times are within the limits, and it's either a repeat that's no conflict, or wholly new and from a server that there's room for. With that objective and those times, it's refused as `conflict` exactly when it's a repeat that has the TO of its server's stored last report, and differs from it.
- A new one is added in full to the minute of its last second, and to no other. It's excused only if all of it was already in maintenance. A report on any second that has been heard adds no counts.
- A new one becomes its server's last report exactly when none ends later. Either way, `clock_behind` then goes by its end.
- One that's refused for any reason but `future`, `too_old` or `unknown_service` is a loss, unless it's all in maintenance or is a repeat that's no conflict. No other report is. It's dated and kept as described above, and changes nothing else, except what's known of the servers if it's `too_long`. If it ended less than 600 seconds ago, `lost_reports` then applies.
- The datagram only gets an `OK` once the store has said that the report is saved.
- A new one puts its server on duty at its first second.
- If the stored end of its service's latest report is from ten minutes ago to 30 seconds ahead, one that's refused as `future` or `too_long` puts its server on duty at once, unless it began before the month, a retirement or a removal, or the server is signed off at any later time. If that end isn't so recent, no refusal adds duty from before the report's FROM.
- An accepted one from before a server's last retirement doesn't bring it back. If the server has come back already, a late report can make the time that it was retired count as missing.

**A sign-off:**
- A new one takes its server off duty from its TO until the next second that it has reported on, unless there's a stored sighting of the server from that TO or later. EXPECT stores one.
- No report takes away any other time on duty. So a plain report, a repeat, a refused sign-off and one that loses to a newer sighting take away none.
- A report that begins before its TO doesn't put the server back on duty for any of that time, whether it's accepted or refused.

**A removal:**
- It's accepted exactly when its service has an objective, and it takes that objective away.
- It ends the service's maintenance and its servers' duty at that second. Earlier duty and maintenance stay as they were, and so does every count, report and loss.
- It changes nothing that's stored of another service.
- It's remembered until it expires. Until then, no report that begins before it, whether accepted or refused, adds any time on duty from the removal on.

**Every change,** including expiry and any that's added later:
- A minute's counts only go up when a server reports on one of its seconds for the first time. That second is then remembered for as long as the minute has any counts, whatever the clock does. So a report counts once, and silence adds nothing.
- No count is lowered within its month. For failures that count against the budget, the store also checks this at run time, on every change.
- A second that has passed never goes into maintenance, and doesn't come out within its month.
- A server's past time on duty only shrinks within its month by a new report of its own, at later seconds that it hasn't reported on. It only grows when a new report shows that the server was running by then.
- An accepted report stays a repeat for as long as it's within the month, so sending it again unchanged is neither a conflict nor a loss. A server's last report is kept for as long, or until one ends later.
- A loss is only replaced by a later one, unless the kept one is dated over 30 seconds ahead.
- `clock_behind` goes by a time that only the service's own new reports change.
- That time and the losses are only cleared once they're 31 days old and their service has been removed.

**Expiry:**
- Counts, losses and removals only expire once they're 31 days older than the clock, the latest report and the trusted date.
- Each reading of the clock keeps the trusted date no later than the true one, unless the clock has been ahead for over 24 hours.

**Strangers:**
- A datagram changes nothing, and gets no reply, unless it has the right signature. The report that's recorded or lost is the one that was signed.
- A TCP connection changes nothing until it has sent an admin's token, and it sends a line to the log before each change.
- Expiry, with its readings of the clock, is the only other way to change the state. After the start, the key is only read to check a signature.
- Only a datagram can run the code that adds counts, adds a loss or signs a server off. Only a TCP connection can run the code for an admin's orders, and only expiry the code that clears a loss. That no other code has the same effect is proved only as far as "Every change" says.

### What's only tested, in full
Anything that isn't listed above is at most tested. That includes parsing, the answer to SERVERS, the quotas on services, maintenance and retirements, and that each command does what it asks. These are the gaps that lie closest to what's proved.

**The answer to CHECK:**
- Each alarm has the windows and the threshold given above.
- No other loss gets a `lost` line, and those lines are in order.
- The other lines and the reasons after `DENY` have the right text, and the lines are joined and sent.
- The answer is for the service that was named, at the present time.

**A report:**
- A refusal gives the right reason, where that isn't `conflict`.
- An accepted one does get its `OK`, and then survives crashes and disk faults. A loss is on disk before its refusal is sent.
- A server stays on duty after a new report's first second.
- The right end is stored for a service's latest report. If it isn't recent, a server that's refused as `future` or `too_long` is expected from the report's FROM.
- A refused one from before a server's last retirement doesn't bring it back, and a retirement is remembered for long enough.

**A sign-off:**
- The right refusals store a sighting, nothing but those and EXPECT does, and it's kept for long enough.
- Reports and sign-offs give the same counts and coverage in any order and across crashes.
- A sign-off uses up no retirement, and its server keeps its place for the right time.

**A removal:**
- Another service's answers to CHECK and SERVERS stay the same.
- It survives a crash once it gets `OK`, and frees a place among the 1,000. All of the service's data expires in the end.

**Every change:**
- Neither a report nor expiry changes an objective, removes a service or edits maintenance to come.

**Expiry:**
- The collector takes its readings of the clock, and measures the time between them. The trusted date catches up, and the latest report's date is kept rightly.
- Data other than counts, losses and removals waits for the same dates, and old data does get removed.

**Strangers:**
- The key and the tokens come from their settings, and an admin is let in.
- An order's line in the log has the admin's name and the whole order.
- Neither a stranger's replies nor the log reveal a secret. How long a reply takes isn't tested.

## Finding your way in the code
Start at src/main.stet. Reports come in through src/intake.stet, commands through src/talk.stet, and src/expiry.stet runs in the background. All three change the stored data in src/state.stet, which has a part in src/state/ for each kind of change. src/assessment.stet answers CHECK. NOTES.md has the rules that must always hold, and the finer rules that this page leaves out.

A module's tests are beside it, and three other kinds try the whole program:
- src/main.tests and src/scenes/ run the real program on a simulated network, disk and clock, with crashes and races.
- src/model.tests compares every reply, with the whole answers to CHECK and SERVERS, against a plain model, over months and across expiry and removals.
- test/run.py runs the built program on a whole month, on a month of sign-offs and on 10,000 servers, and removes services of those sizes.
