#!/usr/bin/env python3
"""Runs the built server on a month in which two devices take turns to fail, each minute.

That's the most stretches that a statement can have. They're asked for one customer and for a full
page of customers, behind a ring of routers, after being reported in the largest batches, newest
first, by two probes at once. Each customer is connected two minutes after the one before, so no
two have the same answer. Then the month is closed, and corrected.
"""
import functools

import harness
from harness import CLOSE, CORRECT, MINUTES, MONTH, at_once, call, report, running, signed_in, stamp

ROUTERS, CUSTOMERS = 20, 100

timed = functools.partial(harness.timed, within=150)


def add_device(name, is_core=False):
    return call("/devices", {"name": name, "is_core": is_core})["id"]


def link(upstream, minute=0, **downstream):
    call("/links", {"upstream_id": upstream, "since": stamp(minute), **downstream})


def build_network():
    core = add_device("core", is_core=True)
    ring = [add_device(f"router {i}") for i in range(ROUTERS)]
    link(core, device_id=ring[0])
    for i, router in enumerate(ring):
        link(router, device_id=ring[i - 1])
        link(ring[i - 1], device_id=router)
    for i in range(CUSTOMERS):
        edge = add_device(f"edge {i}")
        link(ring[i % ROUTERS], device_id=edge)
        link(edge, minute=2 * i, customer_id=call("/customers", {"name": f"customer {i}"})["id"])
    return core, ring[0]


def report_flapping(device, turn):
    """Has a new probe report the device down in every second minute, and returns that probe."""
    probe, minutes = signed_in("probe"), reversed(range(MINUTES))
    report(probe, [(device, "down" if minute % 2 == turn else "up", stamp(minute)) for minute in minutes])
    return probe


def check(core, gateway, gateway_probe):
    def shares(i):
        return [
            {"device_id": device, "name": name, "minutes": MINUTES // 2 - i, "exempt_minutes": 0}
            for device, name in [(core, "core"), (gateway, "router 0")]
        ]

    one = timed(f"/customers/1/downtime/{MONTH}")
    assert len(one["stretches"]) == one["downtime_minutes"] == MINUTES
    assert one["devices"] == shares(0)

    page = timed(f"/downtime/{MONTH}")
    assert [(item["name"], item["downtime_minutes"], item["devices"]) for item in page["items"]] == [
        (f"customer {i}", MINUTES - 2 * i, shares(i)) for i in range(CUSTOMERS)
    ]

    assert timed(CLOSE, {})["changed_customers"] == CUSTOMERS
    assert timed(f"/customers/1/downtime/{MONTH}") == one | {"version": 1}
    assert timed(f"/downtime/{MONTH}")["items"] == [item | {"version": 1} for item in page["items"]]

    # A blip cancels the gateway's last "down", so everyone gets the month's last minute back.
    report(gateway_probe, [(gateway, "up", stamp(MINUTES - 1))])
    changes = timed(f"/months/{MONTH}/changes")
    assert [item["downtime_minutes"] for item in changes["items"]] == [-1] * CUSTOMERS
    correction = {"reason": "a blip", "customer_ids": [1, 2]}
    assert timed(CORRECT, correction)["version"] == 2
    assert timed(f"/months/{MONTH}/changes?version=2")["items"] == changes["items"][:2]


with running():
    core, gateway = build_network()
    _, gateway_probe = at_once(lambda flapping: report_flapping(*flapping), [(core, 0), (gateway, 1)])
    check(core, gateway, gateway_probe)
