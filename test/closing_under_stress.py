#!/usr/bin/env python3
"""Closes and corrects a month of 3,000 customers on 1,000 devices, in ways that make that hard.

The core goes down and comes up every five minutes, for as many days as FLAPPING_DAYS says. Each
case has an empty schema and its own copies of the built server. Name some cases to run just those.
Otherwise a whole month runs them all, and a shorter one as many as fit in a minute.
"""
import contextlib
import datetime
import itertools
import os
import random
import secrets
import signal
import sys
import threading
import time
from concurrent.futures import ThreadPoolExecutor

import harness
from harness import CLOSE, CORRECT, LONGEST_REQUEST, MINUTES, MONTH, PORTS, call, every_item, report
from harness import running, send, signed_in, stamp, timed

DEVICES, CUSTOMERS = 1000, 3000
DAYS = int(os.environ.get("FLAPPING_DAYS", 2))
POLLS = DAYS * 24 * 12
MINUTES_DOWN = 5 * POLLS // 2

# The core feeds 49 routers, and each other device hangs on two of those.
TREE = [(1, router) for router in range(2, 51)]
TREE += [(2 + (edge + k) % 49, edge) for edge in range(51, DEVICES + 1) for k in (0, 1)]


def issue(path, **options):
    """Closes the month, or corrects everyone."""
    return timed(path, {"reason": "late"} if path == CORRECT else {}, status=201, **options)


def every_customer():
    items = every_item(f"/downtime/{MONTH}")
    assert len(items) == CUSTOMERS
    return items


def expect_everyone_has(minutes):
    share = {"device_id": 1, "name": "d1", "minutes": minutes, "exempt_minutes": 0}
    assert all(item["downtime_minutes"] == minutes and item["devices"] == [share] for item in every_customer())


class Site:
    """An empty schema, and two copies of the server."""

    def __init__(self, stack, schema):
        self.schema = schema
        self.sql(f"create schema {schema}")
        self.servers = [stack.enter_context(running(port, schema)) for port in PORTS]
        self.probe = signed_in("probe")

    def sql(self, statements):
        return harness.sql(statements, self.schema)

    def add_network(self, links):
        pairs = ", ".join(f"({upstream}, {device}, '2026-01-01')" for upstream, device in links)
        self.sql(f"""
            insert into device (name, is_core) select 'd' || n, n = 1 from generate_series(1, {DEVICES}) n;
            insert into customer (name) select 'c' || n from generate_series(1, {CUSTOMERS}) n;
            insert into link (upstream_id, device_id, since) values {pairs};
            insert into link (upstream_id, customer_id, since) select 51 + id % 950, id, '2026-01-01' from customer
            """)

    def add_flapping_month(self, links=TREE):
        self.add_network(links)
        report(self.probe, [(1, "up" if poll % 2 else "down", stamp(5 * poll)) for poll in range(POLLS)])

    def slow_down_saving(self):
        """Has a version take some seconds to save, as it would with the days that are left out."""
        harness.slow_down_saving((31 - DAYS) / 1000, self.schema)

    def report_late(self):
        """Has the core go down four minutes before a poll that found it down."""
        report(self.probe, [(1, "down", stamp(24 * 60 + 9 * 60 + 26))])


@contextlib.contextmanager
def repeating(*clients):
    """Each client is a pause in seconds, and a function that's called with 0, 1, 2 and so on."""
    done = threading.Event()

    def repeat(pause, act):
        for turn in itertools.count():
            act(turn)
            if done.wait(pause):
                return

    with ThreadPoolExecutor(len(clients)) as pool:
        running = [pool.submit(repeat, *client) for client in clients]
        try:
            yield
        finally:
            done.set()
    for client in running:
        client.result()


def both_ways(links):
    return links + [(b, a) for a, b in links]


def links_both_ways(site):
    site.add_flapping_month(both_ways(TREE))
    closed = issue(CLOSE, within=LONGEST_REQUEST * DAYS / 31)  # That's these days' share of the limit.
    assert closed["changed_customers"] == CUSTOMERS
    expect_everyone_has(MINUTES_DOWN)
    for customer in range(1, CUSTOMERS + 1, 100):
        stretches = call(f"/customers/{customer}/downtime/{MONTH}")["stretches"]
        assert [stretch["device_ids"] for stretch in stretches] == [[1]] * (POLLS // 2)


def fail_now_and_then(site):
    """Has each device outside the core down in 2% of its polls, which have their own minute."""
    rng, reports = random.Random(1), []
    for device in range(2, DEVICES + 1):
        down = {poll for poll in range(POLLS - 2) if rng.random() < 0.02}
        changes = down ^ {poll + 1 for poll in down}
        reports += [(device, "down" if poll in down else "up", stamp(5 * poll + device % 5)) for poll in changes]
    report(site.probe, reports)


def one_long_outage(site):
    site.add_network(both_ways(TREE))
    fail_now_and_then(site)
    began = time.monotonic()
    issue(CLOSE)
    seconds_to_close = time.monotonic() - began

    outage = 2 * 24 * 60 * DAYS // 31
    report(site.probe, [(1, "down", stamp(0)), (1, "up", stamp(outage))])
    assert issue(CORRECT, within=2 * seconds_to_close + 10)["changed_customers"] == CUSTOMERS
    share = {"device_id": 1, "name": "d1", "minutes": outage, "exempt_minutes": 0}
    assert all(share in item["devices"] for item in every_customer())


def rings_in_a_row(site):
    """Each ring of 50 hangs on the one before, so a few failures cut off most of the network."""
    rings = [list(range(first, first + 50)) for first in range(1, DEVICES, 50)]
    links = [(ring[at - 1], ring[at]) for ring in rings for at in range(50)]
    links += [(ring[at], after[at]) for ring, after in zip(rings, rings[1:]) for at in (0, 25)]
    site.add_network(both_ways(links))
    fail_now_and_then(site)
    assert issue(CLOSE)["changed_customers"] > 0


def keys_on_both_sides(site):
    operator = signed_in("operator")

    def declare(turn):
        now = datetime.datetime.now(datetime.timezone.utc)
        times = {"start": now.isoformat(), "end": (now + datetime.timedelta(hours=1)).isoformat()}
        assert send("/windows", {"device_id": 2} | times, token=operator, key=f"window {turn}")[0] == 201

    site.add_flapping_month()
    site.slow_down_saving()
    declare("before")
    site.sql("vacuum analyze acted_once")  # Postgres then reads the few keys without their index.
    with repeating((1, declare)):
        closed = issue(CLOSE, key="close")
        site.report_late()
        corrected = issue(CORRECT, key="correct")

    assert corrected["changed_customers"] == CUSTOMERS
    expect_everyone_has(MINUTES_DOWN + 4)
    repeats = [call(CLOSE, {}, key="close"), call(CORRECT, {"reason": "late"}, key="correct")]
    assert repeats == call(f"/months/{MONTH}/versions")["items"]
    assert repeats == [closed, corrected]


def close_and_report_late(site):
    site.add_flapping_month()
    issue(CLOSE)
    site.report_late()
    site.slow_down_saving()


def renames_meanwhile(site):
    waits = []

    def rename(customer):
        return lambda turn: call(f"/customers/{customer}", {"name": f"c{customer}.{turn}"}, method="PATCH")

    def noting_waits(request):
        def act(turn):
            began = time.monotonic()
            request(turn)
            waits.append(time.monotonic() - began)

        return act

    close_and_report_late(site)
    renamers = [(0.2, rename(125 * n + 1)) for n in range(24)]
    probe = (0.05, noting_waits(lambda turn: report(site.probe, [(2, "up", stamp(MINUTES + turn / 60))])))
    reader = (0.05, noting_waits(lambda _: call("/customers/1/downtime/2026-11")))
    with repeating(*renamers, probe, reader):
        assert issue(CORRECT)["changed_customers"] == CUSTOMERS

    print(f"slowest report or read: {max(waits):.2f} s")
    assert max(waits) < 1


def correct_one(customer, **options):
    """Returns the version that was issued, if the customer hadn't been corrected yet."""
    status, reply = send(CORRECT, {"reason": "late", "customer_ids": [customer]}, **options)
    assert status == 201 or (status, reply.get("code")) == (409, "no_change"), reply
    return reply.get("version")


def expect_each_corrected_once():
    expect_everyone_has(MINUTES_DOWN + 4)
    corrections = every_item(f"/months/{MONTH}/versions")[1:]
    assert sum(version["changed_customers"] for version in corrections) == CUSTOMERS


def small_corrections_elsewhere(site):
    close_and_report_late(site)
    with ThreadPoolExecutor(150) as pool:
        small = []
        ask = lambda turn: small.append(pool.submit(correct_one, turn + 1, port=PORTS[1]))
        with repeating((5 * DAYS / 31, ask)):
            issue(CORRECT)
    for reply in small:
        reply.result()
    expect_each_corrected_once()


def nobody_is_kept_waiting(site):
    """Both copies get small corrections without a pause. Few may go ahead of any other."""
    close_and_report_late(site)
    rng, waiting = random.Random(1), list(range(1001, CUSTOMERS + 1))
    small = [(0, lambda turn, at=at: correct_one(500 * at + turn % 500 + 1, port=PORTS[at])) for at in (0, 1)]
    with repeating(*small):
        for port, has_key in itertools.product(PORTS, (False, True)):
            body = {"reason": "late", "customer_ids": [waiting.pop() for _ in range(rng.randint(2, 500))]}
            latest = int(site.sql("select max(version) from month_version"))
            issued = call(CORRECT, body, port=port, key=secrets.token_hex() if has_key else None)
            assert issued["version"] - latest < 50, f"{issued['version'] - latest} went first"

    issue(CORRECT)
    expect_each_corrected_once()


def killed_partway(site):
    close_and_report_late(site)
    with ThreadPoolExecutor(1) as pool:
        lost = pool.submit(send, CORRECT, {"reason": "late"}, port=PORTS[1], key="correct")
        time.sleep(DAYS / 4)
        site.servers[1].kill()
    assert isinstance(lost.exception(), OSError)

    corrected = issue(CORRECT, key="correct")
    assert (corrected["version"], corrected["changed_customers"]) == (2, CUSTOMERS)


def frozen_partway(site):
    """A machine that's lost doesn't close its connections. This one comes back, with a stale draft."""
    close_and_report_late(site)
    with ThreadPoolExecutor(1) as pool:
        stale = pool.submit(send, CORRECT, {"reason": "late"}, port=PORTS[1])
        time.sleep(DAYS / 4)
        site.servers[1].send_signal(signal.SIGSTOP)
        try:
            assert issue(CORRECT)["version"] == 2
        finally:
            site.servers[1].send_signal(signal.SIGCONT)
        assert stale.result()[0] != 201
    expect_each_corrected_once()


CASES = [links_both_ways, nobody_is_kept_waiting, killed_partway]
if DAYS == 31:
    CASES += [one_long_outage, rings_in_a_row, keys_on_both_sides, renames_meanwhile]
    CASES += [small_corrections_elsewhere, frozen_partway]

for name in sys.argv[1:] or [case.__name__ for case in CASES]:
    print(f"## {name}", flush=True)
    with contextlib.ExitStack() as stack:
        globals()[name](Site(stack, f"{name}_{secrets.token_hex(4)}"))
