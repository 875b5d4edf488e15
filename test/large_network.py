#!/usr/bin/env python3
"""Runs the built server on a month of 10,000 devices, in rings that work both ways.

So every device is upstream of every customer. They fail one at a time, for a minute, which the
rings survive. Then both cores are down for ten hours, and the others go on failing meanwhile.
"""
import random

from harness import MINUTES, MONTH, call, call_all, report, running, signed_in, stamp, timed

DEVICES, CORES, BACKBONE, RING, CUSTOMERS = 10_000, 2, 50, 10, 100
BLACKOUT = range(MINUTES - 600, MINUTES)

# Half of what the server allows a request.
MOST_SECONDS = 60


def build_network():
    """Returns the devices, cores first, and the device that serves each customer."""
    new = [{"name": f"device {i}", "is_core": i < CORES} for i in range(DEVICES)]
    devices = [device["id"] for device in call_all("/devices", new)]

    backbone = devices[:BACKBONE]
    chains = [backbone + backbone[:1]]
    for i, first in enumerate(range(BACKBONE, DEVICES, RING)):
        ends = backbone[i % BACKBONE], backbone[(i + 1) % BACKBONE]
        chains.append([ends[0], *devices[first : first + RING], ends[1]])
    pairs = [pair for chain in chains for pair in zip(chain, chain[1:])]
    pairs += [(b, a) for a, b in pairs]
    call_all("/links", [{"upstream_id": a, "device_id": b, "since": stamp(0)} for a, b in pairs])

    serving = devices[BACKBONE::99][:CUSTOMERS]
    for i, device in enumerate(serving):
        customer = call("/customers", {"name": f"customer {i}"})["id"]
        call("/links", {"upstream_id": device, "customer_id": customer, "since": stamp(0)})
    return devices, serving


def report_failures(devices):
    """Returns the device that failed in each minute."""
    failing = random.Random(1).choices(devices[CORES:], k=MINUTES)
    changes = [(core, "down", BLACKOUT.start) for core in devices[:CORES]]
    for minute, device in enumerate(failing):
        changes += [(device, "down", minute), (device, "up", minute + 1)]
    report(signed_in("probe"), [(device, status, stamp(minute)) for device, status, minute in changes])
    return failing


def check(cores, serving, failing):
    def expected(device):
        own = failing[: BLACKOUT.start].count(device)
        return {core: len(BLACKOUT) // CORES for core in cores} | ({device: own} if own else {})

    def shares(item):
        return {share["device_id"]: share["minutes"] for share in item["devices"]}

    assert shares(timed(f"/customers/1/downtime/{MONTH}", within=MOST_SECONDS)) == expected(serving[0])
    page = timed(f"/downtime/{MONTH}", within=MOST_SECONDS)
    assert [shares(item) for item in page["items"]] == [expected(device) for device in serving]


with running():
    devices, serving = build_network()
    check(devices[:CORES], serving, report_failures(devices))
