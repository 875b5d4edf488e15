#!/usr/bin/env python3
"""Runs the built server on a month of 10,000 devices, in rings that work both ways.

So every device is upstream of every customer. They fail one at a time, for a minute, which the
rings survive. Then both cores are down for ten hours, and the others go on failing meanwhile.
"""
import datetime
import http.client
import json
import os
import random
import secrets
import subprocess
import threading
import time
from concurrent.futures import ThreadPoolExecutor

ADMIN = secrets.token_hex(16)
MONTH, MINUTES = "2024-01", 31 * 24 * 60
START = datetime.datetime(2024, 1, 1, tzinfo=datetime.timezone.utc)
DEVICES, CORES, BACKBONE, RING, CUSTOMERS, BATCH = 10_000, 2, 50, 10, 100, 1000
BLACKOUT = range(MINUTES - 600, MINUTES)

# Half of what the server allows a request.
MOST_SECONDS = 60

connections = threading.local()


def call(path, body=None, token=ADMIN):
    if not hasattr(connections, "open"):
        connections.open = http.client.HTTPConnection("127.0.0.1", os.environ["PORT"], timeout=150)
    connections.open.request(
        "GET" if body is None else "POST",
        path,
        None if body is None else json.dumps(body).encode(),
        {"Authorization": f"Bearer {token}", "Content-Type": "application/json"},
    )
    reply = connections.open.getresponse()
    assert reply.status < 300, f"{path}: {reply.status} {reply.read()}"
    return json.load(reply)


def call_all(path, bodies, token=ADMIN):
    with ThreadPoolExecutor(4) as pool:
        return list(pool.map(lambda body: call(path, body, token), bodies))


def timed(path):
    began = time.monotonic()
    reply = call(path)
    seconds = time.monotonic() - began
    print(f"{path}: {seconds:.1f} s")
    assert seconds < MOST_SECONDS
    return reply


def wait_until_serving(server):
    for _ in range(600):
        assert server.poll() is None, "the server ended"
        try:
            return call("/caps")
        except OSError:
            connections.open.close()
            time.sleep(0.1)
    raise TimeoutError("the server didn't start")


def stamp(minute):
    return (START + datetime.timedelta(minutes=minute)).isoformat()


def build_network():
    """Returns the devices, cores first, and the device that serves each customer."""
    new = [{"name": f"device {i}", "is_core": i < CORES} for i in range(DEVICES)]
    devices = [device["id"] for device in call_all("/devices", new)]

    backbone = devices[:BACKBONE]
    chains = [backbone + backbone[:1]]
    for i, first in enumerate(range(BACKBONE, DEVICES, RING)):
        ends = backbone[i % BACKBONE], backbone[(i + 1) % BACKBONE]
        chains.append([ends[0], *devices[first : first + RING], ends[1]])
    pairs = [pair for chain in chains for pair in zip(chain, chain[1:])]
    pairs += [(b, a) for a, b in pairs]
    call_all("/links", [{"upstream_id": a, "device_id": b, "since": stamp(0)} for a, b in pairs])

    serving = devices[BACKBONE::99][:CUSTOMERS]
    for i, device in enumerate(serving):
        customer = call("/customers", {"name": f"customer {i}"})["id"]
        call("/links", {"upstream_id": device, "customer_id": customer, "since": stamp(0)})
    return devices, serving


def report_failures(devices):
    """Returns the device that failed in each minute."""
    failing = random.Random(1).choices(devices[CORES:], k=MINUTES)
    changes = [(core, "down", BLACKOUT.start) for core in devices[:CORES]]
    for minute, device in enumerate(failing):
        changes += [(device, "down", minute), (device, "up", minute + 1)]
    reports = [{"device_id": d, "status": status, "at": stamp(at)} for d, status, at in changes]

    account = call("/accounts", {"name": "probe", "role": "probe"})["id"]
    token = call(f"/accounts/{account}/token", {})["token"]
    batches = [{"reports": reports[i : i + BATCH]} for i in range(0, len(reports), BATCH)]
    call_all("/reports", batches, token)
    return failing


def check(cores, serving, failing):
    def expected(device):
        own = failing[: BLACKOUT.start].count(device)
        return {core: len(BLACKOUT) // CORES for core in cores} | ({device: own} if own else {})

    def shares(item):
        return {share["device_id"]: share["minutes"] for share in item["devices"]}

    assert shares(timed(f"/customers/1/downtime/{MONTH}")) == expected(serving[0])
    page = timed(f"/downtime/{MONTH}")
    assert [shares(item) for item in page["items"]] == [expected(device) for device in serving]


with subprocess.Popen([os.environ["PROGRAM"]], env={**os.environ, "ADMIN_TOKEN": ADMIN}) as server:
    try:
        wait_until_serving(server)
        devices, serving = build_network()
        check(devices[:CORES], serving, report_failures(devices))
    finally:
        server.terminate()
