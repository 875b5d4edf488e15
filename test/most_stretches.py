#!/usr/bin/env python3
"""Runs the built server on a month in which two devices take turns to fail, each minute.

That's the most stretches that a statement can have. They're asked for one customer and for a full
page of customers, behind a ring of routers, after being reported in the largest batches, newest
first, by two probes at once. Each customer is connected two minutes after the one before, so no
two have the same answer. Then the month is closed, and corrected.
"""
import datetime
import json
import os
import secrets
import subprocess
import time
import urllib.request
from concurrent.futures import ThreadPoolExecutor

ADMIN = secrets.token_hex(16)
MONTH, MINUTES = "2024-01", 31 * 24 * 60
START = datetime.datetime(2024, 1, 1, tzinfo=datetime.timezone.utc)
ROUTERS, CUSTOMERS, BATCH = 20, 100, 1000


def call(path, body=None, token=ADMIN):
    request = urllib.request.Request(
        os.environ["URL"] + path,
        data=None if body is None else json.dumps(body).encode(),
        headers={"Authorization": f"Bearer {token}", "Content-Type": "application/json"},
    )
    with urllib.request.urlopen(request, timeout=150) as reply:
        return json.load(reply)


def timed(path, body=None):
    began = time.monotonic()
    reply = call(path, body)
    print(f"{path}: {time.monotonic() - began:.1f} s")
    return reply


def wait_until_serving(server):
    for _ in range(600):
        assert server.poll() is None, "the server ended"
        try:
            return call("/caps")
        except OSError:
            time.sleep(0.1)
    raise TimeoutError("the server didn't start")


def add_device(name, is_core=False):
    return call("/devices", {"name": name, "is_core": is_core})["id"]


def link(upstream, minute=0, **downstream):
    since = START + datetime.timedelta(minutes=minute)
    call("/links", {"upstream_id": upstream, "since": since.isoformat(), **downstream})


def build_network():
    core = add_device("core", is_core=True)
    ring = [add_device(f"router {i}") for i in range(ROUTERS)]
    link(core, device_id=ring[0])
    for i, router in enumerate(ring):
        link(router, device_id=ring[i - 1])
        link(ring[i - 1], device_id=router)
    for i in range(CUSTOMERS):
        edge = add_device(f"edge {i}")
        link(ring[i % ROUTERS], device_id=edge)
        link(edge, minute=2 * i, customer_id=call("/customers", {"name": f"customer {i}"})["id"])
    return core, ring[0]


def report_flapping(device, turn):
    account = call("/accounts", {"name": f"probe {turn}", "role": "probe"})["id"]
    token = call(f"/accounts/{account}/token", {})["token"]
    reports = [
        {
            "device_id": device,
            "status": "down" if minute % 2 == turn else "up",
            "at": (START + datetime.timedelta(minutes=minute)).isoformat(),
        }
        for minute in reversed(range(MINUTES))
    ]
    for first in range(0, MINUTES, BATCH):
        batch = reports[first : first + BATCH]
        assert call("/reports", {"reports": batch}, token)["added"] == len(batch)
    return token


def check(core, gateway, gateway_token):
    def shares(i):
        return [
            {"device_id": device, "name": name, "minutes": MINUTES // 2 - i, "exempt_minutes": 0}
            for device, name in [(core, "core"), (gateway, "router 0")]
        ]

    one = timed(f"/customers/1/downtime/{MONTH}")
    assert len(one["stretches"]) == one["downtime_minutes"] == MINUTES
    assert one["devices"] == shares(0)

    page = timed(f"/downtime/{MONTH}")
    assert [(item["name"], item["downtime_minutes"], item["devices"]) for item in page["items"]] == [
        (f"customer {i}", MINUTES - 2 * i, shares(i)) for i in range(CUSTOMERS)
    ]

    assert timed(f"/months/{MONTH}/close", {})["changed_customers"] == CUSTOMERS
    assert timed(f"/customers/1/downtime/{MONTH}") == one | {"version": 1}
    assert timed(f"/downtime/{MONTH}")["items"] == [item | {"version": 1} for item in page["items"]]

    # A blip cancels the gateway's last "down", so everyone gets the month's last minute back.
    last = (START + datetime.timedelta(minutes=MINUTES - 1)).isoformat()
    call("/reports", {"reports": [{"device_id": gateway, "status": "up", "at": last}]}, gateway_token)
    changes = timed(f"/months/{MONTH}/changes")
    assert [item["downtime_minutes"] for item in changes["items"]] == [-1] * CUSTOMERS
    correction = {"reason": "a blip", "customer_ids": [1, 2]}
    assert timed(f"/months/{MONTH}/corrections", correction)["version"] == 2
    assert timed(f"/months/{MONTH}/changes?version=2")["items"] == changes["items"][:2]


with subprocess.Popen([os.environ["PROGRAM"]], env={**os.environ, "ADMIN_TOKEN": ADMIN}) as server:
    try:
        wait_until_serving(server)
        core, gateway = build_network()
        with ThreadPoolExecutor() as pool:
            _, gateway_token = pool.map(report_flapping, [core, gateway], [0, 1])
        check(core, gateway, gateway_token)
    finally:
        server.terminate()
