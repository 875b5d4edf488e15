#!/usr/bin/env python3
"""Closes and corrects a month of 3,000 customers on 1,000 devices, on two copies of the built server.

Every device is polled each five minutes, for as many days as POLLED_DAYS says, and a probe goes on
reporting meanwhile. The copies are asked for the same versions at once, and have to take turns, so
that each change is issued once. Then everything is renamed, and the month is corrected again.
"""
import contextlib
import datetime
import os
import secrets
import threading
import time
from concurrent.futures import ThreadPoolExecutor

from harness import CLOSE, CORRECT, MONTH, PORTS, at_once, call, call_all, every_item, report
from harness import running, send, signed_in, slow_down_saving, stamp

DEVICES, ROUTERS, CUSTOMERS = 1000, 49, 3000
POLLS = int(os.environ.get("POLLED_DAYS", 1)) * 24 * 12


def build_network():
    """Returns the core, the edges, and each customer's edge. An edge hangs on two routers."""
    new = [{"name": f"device {i}", "is_core": i == 0} for i in range(DEVICES)]
    core, *others = [device["id"] for device in call_all("/devices", new)]
    routers, edges = others[:ROUTERS], others[ROUTERS:]
    customers = [added["id"] for added in call_all("/customers", [{"name": f"c{i}"} for i in range(CUSTOMERS)])]
    edge_of = {customer: edges[i % len(edges)] for i, customer in enumerate(sorted(customers))}

    links = [{"upstream_id": core, "device_id": router} for router in routers]
    for i, edge in enumerate(edges):
        links += [{"upstream_id": routers[(i + k) % ROUTERS], "device_id": edge} for k in (0, 1)]
    links += [{"upstream_id": edge, "customer_id": customer} for customer, edge in edge_of.items()]
    call_all("/links", [link | {"since": stamp(0)} for link in links])
    return core, edges, edge_of


def poll_all(probe, edges):
    """Returns each edge's downtime. All are up in the first hour, and at the last poll."""
    down = {edge: set(range(12 + edge % 200, POLLS - 1, 200 + edge % 500)) for edge in edges}

    def poll(n):
        devices, at = range(1, DEVICES + 1), stamp(5 * n)
        report(probe, [(d, "down" if n in down.get(d, ()) else "up", at) for d in devices])

    at_once(poll, range(POLLS))
    return {edge: 5 * len(polls) for edge, polls in down.items()}


@contextlib.contextmanager
def reporting(probe):
    """Has a probe report on every device, five times a second. None may fail, or wait for long."""
    done = threading.Event()

    def keep_reporting():
        slowest = 0
        while not done.wait(0.2):
            began, now = time.monotonic(), datetime.datetime.now(datetime.timezone.utc).isoformat()
            report(probe, [(device, "up", now) for device in range(1, DEVICES + 1)])
            slowest = max(slowest, time.monotonic() - began)
        return slowest

    with ThreadPoolExecutor(1) as pool:
        slowest = pool.submit(keep_reporting)
        try:
            yield
        finally:
            done.set()
    print(f"slowest report: {slowest.result():.1f} s")
    assert slowest.result() < 10


def race(path, bodies):
    """Sends a request to each copy, and returns what they did, as in ["no_change", "version 2"]."""
    began = time.monotonic()
    replies = at_once(lambda i: send(path, bodies[i], port=PORTS[i], key=secrets.token_hex()), (0, 1))
    print(f"{path}: {time.monotonic() - began:.1f} s")
    return sorted(f"version {r['version']}" if status == 201 else r["code"] for status, r in replies)


def minutes_in(path):
    return [(item["customer_id"], item["downtime_minutes"]) for item in every_item(path)]


def check(probe, core, closed):
    assert send(CLOSE, {}, key="")[0] == 400
    assert race(CLOSE, [{}, {}]) == ["already_closed", "version 1"]

    report(probe, [(core, "down", stamp(1))])  # The next poll ends this, four minutes later.
    everyone, reason = sorted(closed), {"reason": "the core was down"}
    named = [reason | {"customer_ids": ids} for ids in (everyone[:1000], everyone[1000:2000])]
    assert race(CORRECT, named) == ["version 2", "version 3"]
    assert minutes_in(f"/months/{MONTH}/changes") == [(id, 4) for id in everyone[2000:]]
    assert race(CORRECT, [reason, reason]) == ["no_change", "version 4"]

    issued = [item for n in (2, 3, 4) for item in minutes_in(f"/months/{MONTH}/changes?version={n}")]
    assert sorted(issued) == [(id, 4) for id in everyone]
    assert minutes_in(f"/downtime/{MONTH}?version=1") == [(id, closed[id]) for id in everyone]
    assert minutes_in(f"/downtime/{MONTH}") == [(id, closed[id] + 4) for id in everyone]


def rename(path, name, port=PORTS[0]):
    return send(path, {"name": name}, port=port, method="PATCH")


def race_for_names(kind):
    """Two renames and an addition want each name at once, on both copies. Just one may get it."""
    for name in (f"wanted {n}" for n in range(50)):
        requests = [
            lambda: rename(f"/{kind}/1", name, PORTS[0]),
            lambda: rename(f"/{kind}/2", name, PORTS[1]),
            lambda: send(f"/{kind}", {"name": name}, port=PORTS[1]),
        ]
        replies = at_once(lambda request: request(), requests)
        assert [reply["code"] for status, reply in replies if status >= 300] == ["name_taken"] * 2, replies


def check_renames(probe, core):
    def correct(minute):
        report(probe, [(core, "down", stamp(minute))])
        return call(CORRECT, {"reason": "the core was down again"})["version"]

    issued = every_item(f"/downtime/{MONTH}?version=4")
    for kind, count in [("devices", DEVICES), ("customers", CUSTOMERS)]:
        replies = at_once(
            lambda id: rename(f"/{kind}/{id}", f"{id}".ljust(200, "𝄞"), PORTS[id % 2]), range(1, count + 1)
        )
        assert {status for status, _ in replies} == {200}

    assert correct(6) == 5
    live = every_item(f"/downtime/{MONTH}?version=0")
    assert every_item(f"/downtime/{MONTH}") == [item | {"version": 5} for item in live]

    # A correction has to get through, even though the last customer that it saves keeps being renamed.
    slow_down_saving(0.02)  # A version then takes over three seconds, as a very large one would.
    with ThreadPoolExecutor(1) as pool:
        correction = pool.submit(correct, 11)
        while not correction.done():
            assert rename(f"/customers/{CUSTOMERS}", secrets.token_hex(), PORTS[1])[0] == 200
            time.sleep(0.2)
        assert correction.result() == 6

    assert every_item(f"/downtime/{MONTH}?version=4") == issued
    for kind in ("devices", "customers"):
        race_for_names(kind)


with running(PORTS[0]), running(PORTS[1]):
    core, edges, edge_of = build_network()
    probe = signed_in("probe")
    downtime = poll_all(probe, edges)
    with reporting(probe):
        check(probe, core, {customer: downtime[edge] for customer, edge in edge_of.items()})
        check_renames(probe, core)
