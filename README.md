# Error Budget Keeper

A collector of success and failure counts. It tracks how much unreliability each service can still afford over a rolling 30 days, and how quickly it's using that allowance. Servers report over UDP. Admins and release scripts send lines over TCP.

## Try it
Build it with `stet build`, and then, in bash:

```bash
export ADMIN_TOKEN=$(openssl rand -hex 16) REPORT_KEY=$(openssl rand -hex 16)
ADMIN_TOKENS=ann:$ADMIN_TOKEN tmp/main --listen 127.0.0.1:7400 --reports 127.0.0.1:7401 --data data &
sleep 1

# An admin promises that 99.9% of the shop's requests will succeed.
exec 3<>/dev/tcp/127.0.0.1/7400
printf 'AUTH %s\nOBJECTIVE shop 99.9\n' "$ADMIN_TOKEN" >&3
head -n 2 <&3

# A server reports its last five seconds.
now=$(date +%s)
report="shop web-1 $((now - 5)) $now 49980 20"
signature=$(printf %s "$report" | openssl dgst -sha256 -hmac "$REPORT_KEY" -r | cut -c 1-64)
exec 4<>/dev/udp/127.0.0.1/7401
echo "$report $signature" >&4
timeout 5 head -n 1 <&4

# A release script deploys only if the first line is ALLOW.
exec 5<>/dev/tcp/127.0.0.1/7400
echo "CHECK shop" >&5
answer=$(timeout 10 sed '/^END$\|^ERR/q' <&5)
echo "$answer"
[ "$(head -n 1 <<<"$answer")" = ALLOW ] && echo "deploying"

kill %1
```

The answer is:

    ALLOW
    objective target=99.9% min_coverage=95%
    requests good=49980 bad=20
    excused good=0 bad=0
    budget allowed=50 remaining=30
    burn 5m=0.40 30m=0.40 1h=0.40 6h=0.40 3d=0.40
    alarms none
    coverage window=30d expected=0 missing=0
    coverage window=5m expected=0 missing=0
    END

`ADMIN_TOKENS` holds `name:token` pairs, separated by commas. `REPORT_KEY` is at least 16 bytes. Nothing is encrypted and anyone who can connect may CHECK, so listen on a private network.

## Reports, over UDP

    SERVICE SERVER FROM TO GOOD BAD SIGNATURE

These are the requests that finished from FROM up to, but not including, TO. Both are in Unix seconds. SIGNATURE is the HMAC-SHA-256 of the text before its space, keyed with `REPORT_KEY`, in hex. A datagram without the right one is ignored.

Give each process a SERVER name of its own. Begin each report where the last ended, and send one even if there were no requests. The reply is `OK SERVICE SERVER FROM` once the report is on disk. Until then, send the same report again: it counts once, and may come in any order and up to 30 days late. A refusal is `ERR reason SERVICE SERVER FROM`, or just `ERR malformed`. After `down` or `future`, try again later.

## Commands, over TCP
| Command | What it does |
|-|-|
| `CHECK service` | Says whether a deploy is allowed. It needs no token. |
| `AUTH token` | Signs an admin in, for the commands below. |
| `OBJECTIVE service target [min_coverage]` | Adds a service, or replaces its objective. Both are percentages, with up to four decimal places. `min_coverage` is 95 if it's left out. |
| `MAINTENANCE service from to` | Declares maintenance. A time is RFC 3339, or `now`. The part that has passed is ignored, and the reply gives the rest. |
| `CANCEL service from to` | Calls off any maintenance between those times that hasn't passed. |
| `EXPECT service server` | Expects reports from a server from now on. Its first report does that too. |
| `RETIRE service server` | Stops expecting them, until it reports again. |

The reply is one line, `OK …` or `ERR reason`, except that an answer to CHECK runs to `END`. src/refusal.stet explains each reason but `down`, which means that a change may or may not have been saved. The connection closes after `down`, `bad_token`, `unknown_command` or a line of over 1,024 bytes.

## Reading a CHECK
The first line is `ALLOW`, or `DENY` with one or more reasons:

| Reason | Meaning |
|-|-|
| `no_requests` | No request has been counted this month. |
| `exhausted` | The budget can't afford another failure. |
| `burning` | The fast or the medium alarm is raised. |
| `no_servers` | No server is expected to report. |
| `low_coverage` | Reports cover less than `min_coverage` of the month. |
| `silent` | They cover less than that of the last five minutes that are due. |

- **requests** are the month's, and **excused** are those left out because all of their report was in maintenance.
- **budget**: `allowed` is the share of `requests` that may fail, rounded down. `remaining` is that minus `bad`, and can be negative.
- **burn** is the share that failed in each window, divided by the share that may. At 1, the budget lasts exactly the month. It's `none` if there were no requests.
- **alarms**: `fast` is a burn of at least 14.4 over both 1h and 5m, `medium` is 6 over 6h and 30m, and `slow` is 1 over 3d and 6h. A short window with no requests doesn't clear an alarm.
- **coverage** is in seconds, added up over the servers, without maintenance. A second is due a minute after it has passed.
- **episode** lines, as in `episode from=… to=… good=0 bad=1000`, are the five with the most failures. An episode is a run of minutes that missed the target, with lulls of up to five minutes.
- **missing** lines, as in `missing server=web-2 seconds=3600 recent=300`, name each server with a gap.
- **maintenance** lines give this month's windows, and those to come.

## Limits
A name has 1 to 100 letters, digits, dots, dashes or underscores. A report covers at most five minutes, ends at most 30 seconds ahead of the collector's clock, and has counts of at most 100,000,000. There may be 1,000 services, each with 10,000 servers and 1,000 maintenance windows. A server may be retired 999 times. Retired servers and old windows count toward these until they expire.

## What's proved, and what's only tested
Proved:
- Given the month's counts, the remaining budget is exact: that many more of the requests could have failed with the promise kept, and one more couldn't. With no successes, there's no budget.
- A report that's found to be new is added in full to its minute, unless all of it was already in maintenance. Any other report leaves the counts alone. Telling a new report from a repeat is only tested.
- No change lowers or removes a failure that counts against the budget within its month, by the collector's clock. The store also checks this on every change.
- Declaring or canceling maintenance doesn't alter the schedule for any second that has passed, and retiring a server doesn't alter when it was expected before.
- Given when a server was expected and what it reported on, the seconds found missing are exactly the expected ones with no report. Adding them up, and taking out maintenance and the last minute, are only tested.
- Given each window's counts, burn rates and alarms are exact.
- Given the counts, the alarms and the coverage, a deploy is allowed exactly when one more failure can be afforded, neither the fast nor the medium alarm is raised, a server is expected, and both coverages meet the minimum.

The rest is only tested. That includes reading the stored minutes into windows, episodes, parsing, the text of replies, signatures and sign-in, and that acknowledged reports survive crashes and disk faults. The budget and the coverage are also compared with a plain model, and test/run.py runs the built program on a whole month and on 10,000 servers.
