#!/usr/bin/env python3
"""Closes and corrects a month of 3,000 customers on 1,000 devices, in ways that make that hard.

The core goes down and comes up every five minutes, for as many days as FLAPPING_DAYS says. Each
case has an empty schema and its own copies of the built server. Name some cases to run only those.
"""
import contextlib
import datetime
import http.client
import json
import os
import secrets
import subprocess
import sys
import time
from concurrent.futures import ThreadPoolExecutor

ADMIN = secrets.token_hex(16)
PORTS = [int(os.environ["PORT"]), int(os.environ["PORT"]) + 1]
MONTH, START = "2026-12", datetime.datetime(2026, 12, 1, tzinfo=datetime.timezone.utc)
CLOSE, CORRECT = f"/months/{MONTH}/close", f"/months/{MONTH}/corrections"
DEVICES, CUSTOMERS = 1000, 3000
DAYS = int(os.environ.get("FLAPPING_DAYS", 2))
POLLS = DAYS * 24 * 12
MINUTES_DOWN = 5 * POLLS // 2

# The core feeds 49 routers, and each other device hangs on two of those.
TREE = [(1, router) for router in range(2, 51)]
TREE += [(2 + (edge + k) % 49, edge) for edge in range(51, DEVICES + 1) for k in (0, 1)]


def send(path, body=None, token=ADMIN, port=PORTS[0], key=None, method="POST"):
    headers = {"Authorization": f"Bearer {token}"} | ({} if key is None else {"Idempotency-Key": key})
    method, data = ("GET", None) if body is None else (method, json.dumps(body).encode())
    with contextlib.closing(http.client.HTTPConnection("127.0.0.1", port, timeout=630)) as server:
        server.request(method, path, data, headers)
        reply = server.getresponse()
        return reply.status, json.load(reply)


def call(path, body=None, **options):
    status, reply = send(path, body, **options)
    assert status < 300, f"{path}: {status} {reply}"
    return reply


def issue(path, **options):
    """Closes the month, or corrects everyone. Fewer days get that much less of the ten minutes."""
    began = time.monotonic()
    status, reply = send(path, {"reason": "late"} if path == CORRECT else {}, **options)
    seconds = time.monotonic() - began
    print(f"  {path}: {seconds:.1f} s", flush=True)
    assert status == 201, f"{path}: {status} {reply}"
    assert seconds < 600 * DAYS / 31
    return reply


def every_customer():
    items, after = [], ""
    while after is not None:
        page = call(f"/downtime/{MONTH}?after={after}")
        items += page["items"]
        after = page.get("next")
    assert len(items) == CUSTOMERS
    return items


def expect_everyone_has(minutes):
    share = {"device_id": 1, "name": "d1", "minutes": minutes, "exempt_minutes": 0}
    assert all(item["downtime_minutes"] == minutes and item["devices"] == [share] for item in every_customer())


def signed_in(role):
    account = call("/accounts", {"name": secrets.token_hex(), "role": role})["id"]
    return call(f"/accounts/{account}/token", {})["token"]


def stamp(minute):
    return (START + datetime.timedelta(minutes=minute)).isoformat()


def report(probe, reports):
    """Each report is a device, a status, and a minute of the month."""
    items = [{"device_id": device, "status": status, "at": stamp(at)} for device, status, at in reports]
    batches = [{"reports": items[first : first + 1000]} for first in range(0, len(items), 1000)]
    with ThreadPoolExecutor(4) as pool:
        assert sum(pool.map(lambda batch: call("/reports", batch, token=probe)["added"], batches)) == len(items)


class Site:
    """An empty schema, and two copies of the server."""

    def __init__(self, stack, schema):
        self.schema = schema
        self.sql(f"create schema {schema}")
        self.servers = [self.start(stack, port) for port in PORTS]
        self.probe = signed_in("probe")

    def sql(self, statements):
        psql = ["psql", os.environ["DATABASE_URL"], "-qAt", "-v", "ON_ERROR_STOP=1"]
        script = f"set search_path = {self.schema}; {statements}"
        return subprocess.run(psql, input=script, stdout=subprocess.PIPE, text=True, check=True).stdout.strip()

    def start(self, stack, port):
        url = os.environ["DATABASE_URL"]
        url += f"{'&' if '?' in url else '?'}schema={self.schema}"
        settings = {**os.environ, "ADMIN_TOKEN": ADMIN, "PORT": str(port), "DATABASE_URL": url}
        server = stack.enter_context(subprocess.Popen([os.environ["PROGRAM"]], env=settings))
        stack.callback(server.terminate)
        for _ in range(600):
            assert server.poll() is None, "the server ended"
            with contextlib.suppress(OSError):
                call("/caps", port=port)
                return server
            time.sleep(0.1)
        raise TimeoutError("the server didn't start")

    def add_network(self, links):
        pairs = ", ".join(f"({upstream}, {device}, '2026-01-01')" for upstream, device in links)
        self.sql(f"""
            insert into device (name, is_core) select 'd' || n, n = 1 from generate_series(1, {DEVICES}) n;
            insert into customer (name) select 'c' || n from generate_series(1, {CUSTOMERS}) n;
            insert into link (upstream_id, device_id, since) values {pairs};
            insert into link (upstream_id, customer_id, since) select 51 + id % 950, id, '2026-01-01' from customer
            """)

    def add_flapping_month(self, links=TREE):
        self.add_network(links)
        report(self.probe, [(1, "up" if poll % 2 else "down", 5 * poll) for poll in range(POLLS)])


def both_ways(links):
    return links + [(b, a) for a, b in links]


def links_both_ways(site):
    site.add_flapping_month(both_ways(TREE))
    assert issue(CLOSE)["changed_customers"] == CUSTOMERS
    expect_everyone_has(MINUTES_DOWN)
    for customer in range(1, CUSTOMERS + 1, 100):
        stretches = call(f"/customers/{customer}/downtime/{MONTH}")["stretches"]
        assert [stretch["device_ids"] for stretch in stretches] == [[1]] * (POLLS // 2)


CASES = [links_both_ways]

for name in sys.argv[1:] or [case.__name__ for case in CASES]:
    print(name, flush=True)
    with contextlib.ExitStack() as stack:
        globals()[name](Site(stack, f"{name}_{secrets.token_hex(4)}"))
