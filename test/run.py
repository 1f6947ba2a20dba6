#!/usr/bin/env python3
# Runs the built collector at its real size, over real sockets: a whole month of one service, and
# the most servers that a service may have. Behavior, races and faults are in src/main.tests and
# src/scenes/.
import hmac
import os
import socket
import subprocess
import time

PORT = int(os.environ["PORT"])
ADDRESS = ("127.0.0.1", PORT)
COMMAND = [os.environ["PROGRAM"], "--listen", f"127.0.0.1:{PORT}", "--reports", f"127.0.0.1:{PORT}"]
TOKEN, KEY = os.urandom(16).hex(), os.urandom(16).hex()
SETTINGS = {**os.environ, "ADMIN_TOKENS": f"ann:{TOKEN}", "REPORT_KEY": KEY}
NOW = int(time.time()) // 60 * 60


def start():
    server = subprocess.Popen(COMMAND, env=SETTINGS, stdout=subprocess.PIPE)
    assert server.stdout.readline().startswith(b"listening on")
    return server


def ask(*commands):
    with socket.create_connection(ADDRESS, timeout=60) as connection:
        connection.sendall("".join(f"{command}\n" for command in commands).encode())
        connection.shutdown(socket.SHUT_WR)
        return connection.makefile().read().splitlines()


def show(second):
    return time.strftime("%Y-%m-%dT%H:%M:%SZ", time.gmtime(second))


def signed(text):
    signature = hmac.new(KEY.encode(), text.encode(), "sha256").hexdigest()
    return f"{text} {signature}".encode()


def reply_to(text):
    with socket.socket(socket.AF_INET, socket.SOCK_DGRAM) as sender:
        sender.settimeout(60)
        sender.sendto(signed(text), ADDRESS)
        return sender.recv(512).decode().strip()


def report(reports):
    """Sends each report until it's acknowledged, a hundred at a time."""
    with socket.socket(socket.AF_INET, socket.SOCK_DGRAM) as sender:
        sender.connect(ADDRESS)
        sender.settimeout(1)
        for at in range(0, len(reports), 100):
            waiting = {" ".join(text.split()[:3]): text for text in reports[at : at + 100]}
            deadline = time.monotonic() + 60
            while waiting:
                assert time.monotonic() < deadline, "no acknowledgment"
                for text in waiting.values():
                    sender.send(signed(text))
                try:
                    while waiting:
                        status, subject = sender.recv(512).decode().strip().split(" ", 1)
                        assert status == "OK", subject
                        waiting.pop(subject, None)
                except socket.timeout:
                    pass


def fill_month():
    """Every minute has the most successes allowed, and every 1,000th has an outage."""
    minutes = range(1, 43_190)
    failures = {ago: ago * 1_000 if ago % 1_000 == 0 else 1 for ago in minutes}
    report([
        f"shop web {NOW - 60 * ago} {NOW - 60 * ago + 60} 100000000 {failures[ago]}"
        for ago in minutes
    ])
    return 100_000_000 * len(minutes), sum(failures.values())


def check_month(good, bad):
    lines = ask("CHECK shop")
    allowed = (good + bad) // 1_000
    assert f"requests good={good} bad={bad}" in lines, lines
    assert f"budget allowed={allowed} remaining={allowed - bad}" in lines, lines
    episodes = [line.split()[-1] for line in lines if line.startswith("episode")]
    assert episodes == [f"bad={n}000000" for n in (43, 42, 41, 40, 39)], lines


def check_fleet():
    """Each server has the longest name allowed, and has been silent for an hour."""
    report([f"fleet {n:0100} {NOW - 3_600} {NOW - 3_595} 10 0" for n in range(10_000)])
    lines = ask("CHECK fleet")
    assert lines[0] == "DENY low_coverage silent" and lines[-1] == "END", lines[:12]
    assert "requests good=100000 bad=0" in lines
    assert sum(line.startswith("missing server=") for line in lines) == 10_000
    assert ask(f"AUTH {TOKEN}", "EXPECT fleet one-more") == ["OK", "ERR full"]

    # These are an hour old, so they're shown but don't deny.
    losses = [
        ("conflict", 0, 3_595),
        ("full", 10_000, 3_595),
        ("overlap", 1, 3_594),
        ("too_long", 2, 3_299),
    ]
    for reason, n, ago in reversed(losses):
        assert reply_to(f"fleet {n:0100} {NOW - 3_600} {NOW - ago} 0 9").startswith(f"ERR {reason}")
    lines = ask("CHECK fleet")
    assert lines[0] == "DENY low_coverage silent", lines[:12]
    assert lines[-5:-1] == [
        f"lost reason={reason} server={n:0100} at={show(NOW - ago)}" for reason, n, ago in losses
    ], lines[-6:]


def sign_off_fleet():
    """Each server's sign-off leaves a gap of five seconds, and doesn't free its place."""
    report([f"fleet {n:0100} {NOW - 3_590} {NOW - 3_585} 10 0 bye" for n in range(10_000)])
    assert ask(f"AUTH {TOKEN}", "EXPECT fleet one-more") == ["OK", "ERR full"]


def check_listing():
    first, *servers, last = ask("SERVERS fleet")
    assert (first, last) == ("servers known=10000 on_duty=0", "END"), (first, last)
    assert servers == [
        f"server name={n:0100} state=signed_off last={show(NOW - 3_585)} missing=5"
        for n in range(10_000)
    ], servers[:3]


def check_job():
    """A job runs for ten seconds in every minute of the month, under one name."""
    starts = range(NOW - 60 * 43_180, NOW - 120, 60)
    report([f"cron job {start} {start + 10} 100 0 bye" for start in starts])
    lines = ask("CHECK cron")
    assert f"coverage window=30d expected={10 * len(starts)} missing=0" in lines, lines
    assert ask(f"AUTH {TOKEN}", "EXPECT cron job", "RETIRE cron job") == ["OK"] * 3


def overfill_roster():
    """The one server that there's no room for is the one that fails. Returns when it did."""
    t = int(time.time())
    report([f"crowd web-{n} {t - 5} {t} 100 0" for n in range(10_000)])
    assert reply_to(f"crowd extra {t - 5} {t} 0 100000") == f"ERR full crowd extra {t - 5}"
    return show(t)


def check_loss(lost_at):
    lines = ask("CHECK crowd")
    assert lines[0] == "DENY lost_reports", lines[:12]
    assert "requests good=1000000 bad=0" in lines
    assert lines[-2:] == [f"lost reason=full server=extra at={lost_at}", "END"], lines[-3:]


def remove_services():
    """Two of them have 10,000 servers to retire, and the shop has a whole month."""
    fillers = [f"OBJECTIVE s{n} 99" for n in range(996)]
    assert ask(f"AUTH {TOKEN}", *fillers, "OBJECTIVE extra 99") == ["OK"] * 997 + ["ERR full"]
    assert ask(f"AUTH {TOKEN}", "REMOVE fleet", "REMOVE crowd", "REMOVE shop") == ["OK"] * 4
    assert ask(f"AUTH {TOKEN}", "OBJECTIVE extra 99") == ["OK"] * 2


def add_services_again():
    """There's only room for two of the three."""
    assert ask("CHECK fleet", "CHECK crowd", "CHECK shop") == ["ERR unknown_service"] * 3
    orders = [f"OBJECTIVE {service} 99.9" for service in ("shop", "crowd", "fleet")]
    assert ask(f"AUTH {TOKEN}", *orders) == ["OK"] * 3 + ["ERR full"]
    assert ask("SERVERS crowd")[0] == "servers known=10000 on_duty=0"


assert subprocess.run(COMMAND, env={**SETTINGS, "REPORT_KEY": "short"}, timeout=30).returncode == 2

server = start()
try:
    assert ask(f"AUTH {TOKEN}", "OBJECTIVE shop 99.9", "OBJECTIVE fleet 99") == ["OK"] * 3
    good, bad = fill_month()
    check_month(good, bad)
    assert ask(f"AUTH {TOKEN}", "OBJECTIVE cron 99.9") == ["OK"] * 2
    check_job()
    check_fleet()
    sign_off_fleet()
    check_listing()
    assert ask(f"AUTH {TOKEN}", "OBJECTIVE crowd 99.9") == ["OK"] * 2
    lost_at = overfill_roster()
    check_loss(lost_at)

    server.kill()
    server.wait()
    server = start()
    check_listing()
    check_loss(lost_at)
    report([f"shop web {NOW - 60} {NOW} 100000000 1"])  # This is a repeat.
    check_month(good, bad)

    remove_services()
    server.kill()
    server.wait()
    server = start()
    add_services_again()
    check_month(good, bad)

    server.terminate()
    assert server.wait(timeout=30) == 0
finally:
    server.kill()
