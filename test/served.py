"""What the scripts share: starting the built program, calling it, and opening and filling a claim."""
import contextlib
import datetime
import decimal
import itertools
import json
import os
import subprocess
import time
import urllib.error
import urllib.request

ADMIN = "a token for the largest claim"
FIRE = datetime.date(2020, 6, 6)
QUANTITY, UNIT_COST = 100_000, 1_000_000


def call(token, method, path, body=None):
    request = urllib.request.Request(
        os.environ["URL"] + path,
        None if body is None else json.dumps(body).encode(),
        {"authorization": f"Bearer {token}", "content-type": "application/json"},
        method=method,
    )
    try:
        reply = urllib.request.urlopen(request, timeout=60)
    except urllib.error.HTTPError as refusal:
        reply = refusal
    return reply.status, json.loads(reply.read() or "null", parse_float=decimal.Decimal)


def must(token, method, path, body=None):
    status, reply = call(token, method, path, body)
    assert status < 300, (method, path, status, reply)
    return reply


def wait_until_up():
    for _ in range(300):
        try:
            return urllib.request.urlopen(os.environ["URL"] + "/healthz", timeout=5)
        except OSError:
            time.sleep(0.1)
    raise SystemExit("the server didn't start")


def new_token(name):
    account = must(ADMIN, "POST", "/accounts", {"name": name, "role": "member"})["id"]
    return account, must(ADMIN, "POST", f"/accounts/{account}/token")["token"]


def open_claim(departments, shop="Emporium"):
    """Opens a claim for a new account, and returns the family's token and the claim's path."""
    _, family = new_token("ann")
    new = {"shop": shop, "fire": {"day": str(FIRE), "time": "23:00"}, "departments": departments}
    return family, "/claims/" + must(family, "POST", "/claims", new)["id"]


def timed_report(token, claim, contents):
    """Returns a claim's report, and prints how long it took."""
    started = time.monotonic()
    report = must(token, "GET", f"{claim}/loss")
    print(f"the loss with {contents} took {time.monotonic() - started:.2f} s")
    return report


def days_before(days):
    return str(FIRE - datetime.timedelta(days))


def fill(family, claim, record_at):
    """Enters records until the claim is full, and returns how many it took."""
    for n in itertools.count():
        status, reply = call(family, "POST", f"{claim}/records", record_at(n))
        if status != 201:
            assert (status, reply.get("code")) == (409, "quota"), (status, reply, n)
            return n


@contextlib.contextmanager
def running():
    server = subprocess.Popen([os.environ["PROGRAM"]], env=os.environ | {"ADMIN_TOKEN": ADMIN})
    try:
        wait_until_up()
        yield
    finally:
        server.terminate()
        server.wait()
