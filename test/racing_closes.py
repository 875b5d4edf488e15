#!/usr/bin/env python3
"""Closes and corrects a month of 3,000 customers on 1,000 devices, on two copies of the built server.

Every device is polled each five minutes, for as many days as POLLED_DAYS says, and a probe goes on
reporting meanwhile. The copies are asked for the same versions at once, and have to take turns, so
that each change is issued once. Then everything is renamed, and the month is corrected again.
"""
import contextlib
import datetime
import http.client
import json
import os
import secrets
import subprocess
import threading
import time
from concurrent.futures import ThreadPoolExecutor

ADMIN = secrets.token_hex(16)
PORTS = [int(os.environ["PORT"]), int(os.environ["PORT"]) + 1]
MONTH, START = "2024-01", datetime.datetime(2024, 1, 1, tzinfo=datetime.timezone.utc)
DEVICES, ROUTERS, CUSTOMERS = 1000, 49, 3000
POLLS = int(os.environ.get("POLLED_DAYS", 1)) * 24 * 12


def send(path, body=None, token=ADMIN, port=PORTS[0], key=None, method="POST"):
    headers = {"Authorization": f"Bearer {token}"} | ({} if key is None else {"Idempotency-Key": key})
    method, data = ("GET", None) if body is None else (method, json.dumps(body).encode())
    with contextlib.closing(http.client.HTTPConnection("127.0.0.1", port, timeout=600)) as server:
        server.request(method, path, data, headers)
        reply = server.getresponse()
        return reply.status, json.load(reply)


def call(path, body=None, token=ADMIN):
    status, reply = send(path, body, token)
    assert status < 300, f"{path}: {status} {reply}"
    return reply


def at_once(function, items):
    with ThreadPoolExecutor(4) as pool:
        return list(pool.map(function, items))


def every_item(path):
    items, after = [], ""
    while after is not None:
        page = call(f"{path}&after={after}")
        items += page["items"]
        after = page.get("next")
    return items


def wait_until_serving(server, port):
    for _ in range(600):
        assert server.poll() is None, "the server ended"
        try:
            return send("/caps", port=port)
        except OSError:
            time.sleep(0.1)
    raise TimeoutError("the server didn't start")


def stamp(minute):
    return (START + datetime.timedelta(minutes=minute)).isoformat()


def build_network():
    """Returns the core, the edges, and each customer's edge. An edge hangs on two routers."""
    new = [{"name": f"device {i}", "is_core": i == 0} for i in range(DEVICES)]
    core, *others = at_once(lambda body: call("/devices", body)["id"], new)
    routers, edges = others[:ROUTERS], others[ROUTERS:]
    customers = at_once(lambda i: call("/customers", {"name": f"c{i}"})["id"], range(CUSTOMERS))
    edge_of = {customer: edges[i % len(edges)] for i, customer in enumerate(sorted(customers))}

    links = [{"upstream_id": core, "device_id": router} for router in routers]
    for i, edge in enumerate(edges):
        links += [{"upstream_id": routers[(i + k) % ROUTERS], "device_id": edge} for k in (0, 1)]
    links += [{"upstream_id": edge, "customer_id": customer} for customer, edge in edge_of.items()]
    at_once(lambda link: call("/links", link | {"since": stamp(0)}), links)
    return core, edges, edge_of


def report(token, reports):
    batch = [{"device_id": device, "status": status, "at": at} for device, status, at in reports]
    assert call("/reports", {"reports": batch}, token)["added"] == len(batch)


def poll_all(token, edges):
    """Returns each edge's downtime. All are up in the first hour, and at the last poll."""
    down = {edge: set(range(12 + edge % 200, POLLS - 1, 200 + edge % 500)) for edge in edges}

    def poll(n):
        devices, at = range(1, DEVICES + 1), stamp(5 * n)
        report(token, [(d, "down" if n in down.get(d, ()) else "up", at) for d in devices])

    at_once(poll, range(POLLS))
    return {edge: 5 * len(polls) for edge, polls in down.items()}


@contextlib.contextmanager
def reporting(token):
    """Has a probe report on every device, five times a second. None may fail, or wait for long."""
    done = threading.Event()

    def keep_reporting():
        slowest = 0
        while not done.wait(0.2):
            began, now = time.monotonic(), datetime.datetime.now(datetime.timezone.utc).isoformat()
            report(token, [(device, "up", now) for device in range(1, DEVICES + 1)])
            slowest = max(slowest, time.monotonic() - began)
        return slowest

    with ThreadPoolExecutor(1) as pool:
        slowest = pool.submit(keep_reporting)
        try:
            yield
        finally:
            done.set()
    print(f"slowest report: {slowest.result():.1f} s")
    assert slowest.result() < 10


def race(action, bodies):
    """Sends a request to each copy, and returns what they did, as in ["no_change", "version 2"]."""
    began, path = time.monotonic(), f"/months/{MONTH}/{action}"
    replies = at_once(lambda i: send(path, bodies[i], port=PORTS[i], key=secrets.token_hex()), (0, 1))
    print(f"{path}: {time.monotonic() - began:.1f} s")
    return sorted(f"version {r['version']}" if status == 201 else r["code"] for status, r in replies)


def minutes_in(path):
    return [(item["customer_id"], item["downtime_minutes"]) for item in every_item(path)]


def check(token, core, closed):
    assert send(f"/months/{MONTH}/close", {}, key="")[0] == 400
    assert race("close", [{}, {}]) == ["already_closed", "version 1"]

    report(token, [(core, "down", stamp(1))])  # The next poll ends this, four minutes later.
    everyone, reason = sorted(closed), {"reason": "the core was down"}
    named = [reason | {"customer_ids": ids} for ids in (everyone[:1000], everyone[1000:2000])]
    assert race("corrections", named) == ["version 2", "version 3"]
    assert minutes_in(f"/months/{MONTH}/changes?") == [(id, 4) for id in everyone[2000:]]
    assert race("corrections", [reason, reason]) == ["no_change", "version 4"]

    issued = [item for n in (2, 3, 4) for item in minutes_in(f"/months/{MONTH}/changes?version={n}")]
    assert sorted(issued) == [(id, 4) for id in everyone]
    assert minutes_in(f"/downtime/{MONTH}?version=1") == [(id, closed[id]) for id in everyone]
    assert minutes_in(f"/downtime/{MONTH}?") == [(id, closed[id] + 4) for id in everyone]


def rename(path, name, port=PORTS[0]):
    return send(path, {"name": name}, port=port, method="PATCH")


def race_for_names(kind):
    """Two renames and an addition want each name at once, on both copies. Just one may get it."""
    for name in (f"wanted {n}" for n in range(50)):
        requests = [
            lambda: rename(f"/{kind}/1", name, PORTS[0]),
            lambda: rename(f"/{kind}/2", name, PORTS[1]),
            lambda: send(f"/{kind}", {"name": name}, port=PORTS[1]),
        ]
        replies = at_once(lambda request: request(), requests)
        assert [reply["code"] for status, reply in replies if status >= 300] == ["name_taken"] * 2, replies


def slow_down_saving():
    """Has a version of every customer take over three seconds to save, as a very large one would."""
    sql = """
        create function pause() returns trigger language plpgsql
          as $$ begin perform pg_sleep(0.02); return null; end $$;
        create trigger pause after insert on issued_statement execute function pause()"""
    subprocess.run(["psql", os.environ["DATABASE_URL"], "-qc", sql], check=True)


def check_renames(token, core):
    def correct(minute):
        report(token, [(core, "down", stamp(minute))])
        return call(f"/months/{MONTH}/corrections", {"reason": "the core was down again"})["version"]

    issued = every_item(f"/downtime/{MONTH}?version=4")
    for kind, count in [("devices", DEVICES), ("customers", CUSTOMERS)]:
        replies = at_once(
            lambda id: rename(f"/{kind}/{id}", f"{id}".ljust(200, "𝄞"), PORTS[id % 2]), range(1, count + 1)
        )
        assert {status for status, _ in replies} == {200}

    assert correct(6) == 5
    live = every_item(f"/downtime/{MONTH}?version=0")
    assert every_item(f"/downtime/{MONTH}?") == [item | {"version": 5} for item in live]

    # A correction has to get through, even though the last customer that it saves keeps being renamed.
    slow_down_saving()
    with ThreadPoolExecutor(1) as pool:
        correction = pool.submit(correct, 11)
        while not correction.done():
            assert rename(f"/customers/{CUSTOMERS}", secrets.token_hex(), PORTS[1])[0] == 200
            time.sleep(0.2)
        assert correction.result() == 6

    assert every_item(f"/downtime/{MONTH}?version=4") == issued
    for kind in ("devices", "customers"):
        race_for_names(kind)


with contextlib.ExitStack() as servers:
    for port in PORTS:
        settings = {**os.environ, "ADMIN_TOKEN": ADMIN, "PORT": str(port)}
        server = servers.enter_context(subprocess.Popen([os.environ["PROGRAM"]], env=settings))
        servers.callback(server.terminate)
        wait_until_serving(server, port)

    core, edges, edge_of = build_network()
    account = call("/accounts", {"name": "probe", "role": "probe"})["id"]
    token = call(f"/accounts/{account}/token", {})["token"]
    downtime = poll_all(token, edges)
    with reporting(token):
        check(token, core, {customer: downtime[edge] for customer, edge in edge_of.items()})
        check_renames(token, core)
