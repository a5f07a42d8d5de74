"""Runs the built server and sends it requests, for the scripts in test/ and slow/."""
import http.client
import json
import os
import subprocess
import time
from contextlib import contextmanager
from datetime import datetime

HOUSEHOLDS = 5000  # A full register.
TOKEN = "the admin's token for this script"
PORT = int(os.environ["PORT"])


@contextmanager
def running_server(port):
    with open(f"server-{port}.log", "w") as log:
        env = {**os.environ, "ADMIN_TOKEN": TOKEN, "PORT": str(port)}
        server = subprocess.Popen([os.environ["PROGRAM"]], env=env, stderr=log)
    try:
        wait_for_server(port)
        yield server
    finally:
        server.terminate()
        server.wait()


def wait_for_server(port):
    for _ in range(600):
        try:
            return send("GET", "/me", port=port)
        except ConnectionError:
            time.sleep(0.1)
    raise SystemExit("the server didn't start")


def send(method, path, body=None, expect=(200, 201), token=TOKEN, port=PORT, key=None):
    connection = http.client.HTTPConnection("127.0.0.1", port, timeout=60)
    headers = {"authorization": f"Bearer {token}", "content-type": "application/json"}
    if key:
        headers["idempotency-key"] = key
    connection.request(method, path, None if body is None else json.dumps(body), headers)
    response = connection.getresponse()
    text = response.read()
    connection.close()
    assert response.status in expect, (method, path, response.status, text)
    return json.loads(text)


def timed(label, work):
    started = time.monotonic()
    result = work()
    print(f"{label}: {time.monotonic() - started:.2f} s", flush=True)
    return result


def household(languages, max_calls, **fields):
    """Makes up a household. Any other field that isn't given is the same for all."""
    usual = {"name": "佐藤", "block_id": 1, "address": "1-2-3", "phone": "03"}
    return {**usual, "languages": languages, "max_calls": max_calls, **fields}


def add_account(role, **fields):
    """Returns its token."""
    account = send("POST", "/accounts", {"name": "鈴木", "role": role, **fields})
    return send("POST", f"/accounts/{account['id']}/token")["token"]


def start_drill(confirmed_safe, call_seconds=None):
    """Returns its path."""
    new_drill = {"name": "April", "confirmed_safe": list(confirmed_safe), "call_seconds": call_seconds}
    return f"/drills/{send('POST', '/drills', new_drill)['id']}"


def read_tree(drill):
    tree, after = {}, ""
    while after is not None:
        page = send("GET", f"{drill}/households?after={after}")
        tree.update((item["household_id"], item) for item in page["items"])
        after = page.get("next")
    return tree


def due_time(drill, caller):
    return datetime.fromisoformat(send("GET", f"{drill}/callers/{caller}/calls")["due_at"]).timestamp()


def wait_for_pause(label, drill, caller, due):
    while "paused" not in send("GET", f"{drill}/callers/{caller}/calls"):
        assert time.time() < due + 5, label
        time.sleep(0.05)
    late = time.time() - due
    print(f"{label}: paused {late:.2f} s after they were due", flush=True)
    assert late >= 0
