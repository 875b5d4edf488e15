"""What the scripts here share: starting the built server, calling it, and reaching its database.

`stet test --scripts` sets PROGRAM, PORT and DATABASE_URL. It doesn't run this file, which has no #!.
"""
import contextlib
import datetime
import http.client
import json
import os
import secrets
import subprocess
import time
from concurrent.futures import ThreadPoolExecutor

ADMIN = secrets.token_hex(16)
PORTS = [int(os.environ["PORT"]), int(os.environ["PORT"]) + 1]

MONTH, MINUTES = "2026-12", 31 * 24 * 60
START = datetime.datetime(2026, 12, 1, tzinfo=datetime.timezone.utc)
CLOSE, CORRECT = f"/months/{MONTH}/close", f"/months/{MONTH}/corrections"

LONGEST_REQUEST = 600  # The server allows a close or a correction this many seconds.
LARGEST_BATCH = 1000
CLIENTS = 4


def stamp(minute):
    """The time of a minute of MONTH."""
    return (START + datetime.timedelta(minutes=minute)).isoformat()


# ## The server and its database


@contextlib.contextmanager
def running(port=PORTS[0], schema=None):
    """Runs a copy of the server, and gives its process once it answers."""
    url = os.environ["DATABASE_URL"]
    if schema is not None:
        url += f"{'&' if '?' in url else '?'}schema={schema}"

    settings = {**os.environ, "ADMIN_TOKEN": ADMIN, "PORT": str(port), "DATABASE_URL": url}
    with subprocess.Popen([os.environ["PROGRAM"]], env=settings) as server:
        try:
            wait_until_serving(server, port)
            yield server
        finally:
            server.terminate()


def wait_until_serving(server, port):
    for _ in range(600):
        assert server.poll() is None, "the server ended"
        with contextlib.suppress(OSError):
            return call("/caps", port=port)
        time.sleep(0.1)
    raise TimeoutError("the server didn't start")


def sql(statements, schema=None):
    """Returns what psql prints for the statements."""
    psql = ["psql", os.environ["DATABASE_URL"], "-qAt", "-v", "ON_ERROR_STOP=1"]
    script = statements if schema is None else f"set search_path = {schema}; {statements}"
    return subprocess.run(psql, input=script, stdout=subprocess.PIPE, text=True, check=True).stdout.strip()


def slow_down_saving(seconds, schema=None):
    """Adds a pause to each insert of a version's statements. One insert has 20 customers."""
    trigger = f"""
        create function pause() returns trigger language plpgsql
          as $$ begin perform pg_sleep({seconds}); return null; end $$;
        create trigger pause after insert on issued_statement execute function pause()"""
    sql(trigger, schema)


# ## Requests


def connect(port=PORTS[0]):
    return contextlib.closing(http.client.HTTPConnection("127.0.0.1", port, timeout=LONGEST_REQUEST))


def send(path, body=None, token=ADMIN, port=PORTS[0], key=None, method="POST", connection=None):
    """Returns the reply's status and JSON. A request with no body is a GET."""
    headers = {"Authorization": f"Bearer {token}"} | ({} if key is None else {"Idempotency-Key": key})
    method, data = ("GET", None) if body is None else (method, json.dumps(body).encode())
    with contextlib.nullcontext(connection) if connection else connect(port) as server:
        server.request(method, path, data, headers)
        reply = server.getresponse()
        return reply.status, json.load(reply)


def call(path, body=None, status=None, **options):
    """Like `send`, but it returns just the JSON of a request that has to succeed, or to get `status`."""
    got, reply = send(path, body, **options)
    assert got < 300 if status is None else got == status, f"{path}: {got} {reply}"
    return reply


def timed(path, body=None, within=LONGEST_REQUEST, **options):
    """Like `call`, but the reply has to come within some seconds. It prints how long that took."""
    began = time.monotonic()
    reply = call(path, body, **options)
    seconds = time.monotonic() - began
    print(f"{path}: {seconds:.1f} s", flush=True)
    assert seconds < within, f"{path} may only take {within:.1f} s"
    return reply


def at_once(function, items):
    with ThreadPoolExecutor(CLIENTS) as pool:
        return list(pool.map(function, items))


def call_all(path, bodies, token=ADMIN):
    """Posts the bodies from several clients at once, and returns the replies in the same order."""
    replies = [None] * len(bodies)

    # Each client keeps its connection, since one for each body could use up the machine's ports.
    def client(first):
        with connect() as connection:
            for at in range(first, len(bodies), CLIENTS):
                replies[at] = call(path, bodies[at], token=token, connection=connection)

    at_once(client, range(min(CLIENTS, len(bodies))))
    return replies


def every_item(path):
    """Follows a list to its end. The path may have a query."""
    items, after = [], ""
    while after is not None:
        page = call(f"{path}{'&' if '?' in path else '?'}after={after}")
        items += page["items"]
        after = page.get("next")
    return items


def signed_in(role):
    """Adds an account, and returns its token."""
    account = call("/accounts", {"name": secrets.token_hex(), "role": role})["id"]
    return call(f"/accounts/{account}/token", {})["token"]


def report(probe, reports):
    """Sends new reports in the largest batches. Each is a device, a status, and a time from `stamp`."""
    items = [{"device_id": device, "status": status, "at": at} for device, status, at in reports]
    batches = [{"reports": items[first : first + LARGEST_BATCH]} for first in range(0, len(items), LARGEST_BATCH)]
    assert sum(receipt["added"] for receipt in call_all("/reports", batches, probe)) == len(items)
