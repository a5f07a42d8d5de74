#!/usr/bin/env python3
"""Runs a drill on a full register through the built server, with many callers reporting at once."""
import http.client
import json
import os
import random
import subprocess
import time
from collections import Counter
from concurrent.futures import ThreadPoolExecutor
from contextlib import contextmanager

HOUSEHOLDS = 5000
BLOCKS = 100
LARGE_BLOCK = 600  # More than a page of any other list holds.
REPORTS = int(os.environ.get("REPORTS", 300))
CALLERS_AT_ONCE = 32
TOKEN = "the admin's token for this script"
PORT = int(os.environ["PORT"])


def send(method, path, body=None, expect=(200, 201), token=TOKEN, port=PORT, key=None):
    connection = http.client.HTTPConnection("127.0.0.1", port, timeout=60)
    headers = {"authorization": f"Bearer {token}", "content-type": "application/json"}
    if key:
        headers["idempotency-key"] = key
    connection.request(method, path, None if body is None else json.dumps(body), headers)
    response = connection.getresponse()
    text = response.read()
    connection.close()
    assert response.status in expect, (method, path, response.status, text)
    return json.loads(text)


def timed(label, work):
    started = time.monotonic()
    result = work()
    print(f"{label}: {time.monotonic() - started:.2f} s", flush=True)
    return result


@contextmanager
def running_server(port):
    with open(f"server-{port}.log", "w") as log:
        env = {**os.environ, "ADMIN_TOKEN": TOKEN, "PORT": str(port)}
        server = subprocess.Popen([os.environ["PROGRAM"]], env=env, stderr=log)
    try:
        wait_for_server(port)
        yield server
    finally:
        server.terminate()
        server.wait()


def wait_for_server(port):
    for _ in range(600):
        try:
            return send("GET", "/me", port=port)
        except ConnectionError:
            time.sleep(0.1)
    raise SystemExit("the server didn't start")


def made_up_household(rng, blocks, number):
    return {
        "name": f"佐藤 {number}",
        "block_id": rng.choice(blocks),
        "address": "一丁目2-3",
        "phone": f"03-0000-{number:04}",
        "languages": rng.choices([["ja"], ["ja", "pt"], ["pt"], ["vi"]], [90, 4, 5, 1])[0],
        "max_calls": rng.choice([0, 0, 0, 0, 3, 5]),
        "needs_assistance": rng.random() < 0.1,
    }


def read_tree(drill):
    tree, after = {}, ""
    while after is not None:
        page = send("GET", f"{drill}/households?after={after}")
        tree.update((item["household_id"], item) for item in page["items"])
        after = page.get("next")
    return tree


def check_callers(items, register, tree, block=None):
    """Each item has its own caller's details, unless it's read by the leader of another block."""
    for item in items:
        caller = register.get(tree[item["household_id"]].get("caller_id"))
        if caller and block in (None, caller["block_id"]):
            assert item["caller"] == {"name": caller["name"], "phone": caller["phone"]}
        else:
            assert "caller" not in item


def check_rules(drill, register, said_safe):
    tree = read_tree(drill)
    assert tree.keys() == register.keys()
    assert {id for id in tree if tree[id]["status"] == "reached"} == said_safe

    for caller, calls in Counter(item.get("caller_id") for item in tree.values()).items():
        assert caller is None or calls <= register[caller]["max_calls"]

    assigned = {id for id in tree if tree[id]["status"] == "assigned"}
    for id in assigned:
        caller = tree[id]["caller_id"]
        assert caller in assigned or caller in said_safe
        assert "paused" not in tree[caller]
        assert set(register[id]["languages"]) & set(register[caller]["languages"])

    knocks = send("GET", f"{drill}/door-knocks")["items"]
    assert {item["household_id"] for item in knocks} == tree.keys() - assigned - said_safe
    needs = [item["needs_assistance"] for item in knocks]
    assert needs == sorted(needs, reverse=True)
    check_callers([*tree.values(), *knocks], register, tree)
    return tree


def add_leader(block):
    account = send("POST", "/accounts", {"name": "鈴木", "role": "leader", "block_id": block})
    return send("POST", f"/accounts/{account['id']}/token")["token"]


def check_leaders(drill, register, tree, leaders):
    """Each leader gets all of their block's door knocks, however many there are, and no others."""
    for block, token in leaders.items():
        knocks = send("GET", f"{drill}/door-knocks", token=token)["items"]
        assert sorted(item["household_id"] for item in knocks) == [
            id
            for id, item in tree.items()
            if register[id]["block_id"] == block and item["status"] not in ("reached", "assigned")
        ]
        needs = [register[item["household_id"]]["needs_assistance"] for item in knocks]
        assert needs == sorted(needs, reverse=True)
        rows = send("GET", f"{drill}/households", token=token)["items"]
        check_callers(rows + knocks, register, tree, block)


def make_calls(drill, register, said_safe, rng):
    """Has the reached households make their calls, a tier at a time. One in ten meets silence."""
    made = 0
    while made < REPORTS:
        due = [
            (item["caller_id"], id, "safe" if rng.random() < 0.9 else "no_answer")
            for id, item in check_rules(drill, register, said_safe).items()
            if item["status"] == "assigned" and item["caller_id"] in said_safe
        ][: REPORTS - made]
        if not due:
            break

        def report(call):
            caller, id, outcome = call
            send("POST", f"{drill}/callers/{caller}/calls", {"household_id": id, "outcome": outcome})

        with ThreadPoolExecutor(CALLERS_AT_ONCE) as pool:
            list(pool.map(report, due))
        said_safe.update(id for _, id, outcome in due if outcome == "safe")
        made += len(due)
    return made


def fill_register(rng):
    """Returns the households as they were sent and as they were added, and each block's leader."""
    blocks = [send("POST", "/blocks", {"name": f"Block {n}"})["id"] for n in range(BLOCKS)]
    homes = [made_up_household(rng, blocks, number) for number in range(HOUSEHOLDS)]
    homes[0].update(languages=["ja"], max_calls=10)
    for home in homes[-LARGE_BLOCK:]:
        home["block_id"] = blocks[-1]
    leaders = {block: add_leader(block) for block in blocks}
    added = timed("register", lambda: [send("POST", "/households", home) for home in homes])
    return homes, added, leaders


def run_drill():
    rng = random.Random(1)
    homes, added, leaders = fill_register(rng)
    register = {home["id"]: home for home in added}
    assert send("POST", "/households", homes[0], expect=[409])["code"] == "register_full"

    top = added[0]["id"]
    new_drill = {"name": "September", "confirmed_safe": [top]}
    drill = "/drills/%d" % timed("start", lambda: send("POST", "/drills", new_drill))["id"]
    said_safe = {top}
    made = timed("calls", lambda: make_calls(drill, register, said_safe, rng))
    check_leaders(drill, register, check_rules(drill, register, said_safe), leaders)
    print(made, "calls left", send("GET", drill)["households"])
    timed("end", lambda: send("POST", f"{drill}/end"))

    # The largest hand-over: the top goes silent, so every branch is stranded and none can be taken.
    drill = "/drills/%d" % send("POST", "/drills", new_drill)["id"]
    for outcome, said_safe in [("no_answer", set()), ("safe", {top})]:
        knock = {"household_id": top, "outcome": outcome}
        timed(f"top is {outcome}", lambda: send("POST", f"{drill}/door-knocks", knock))
        check_leaders(drill, register, check_rules(drill, register, said_safe), leaders)

    # The largest correction: the top can no longer make any call, which strands everyone too.
    for correction in [{"languages": ["th"]}, {"max_calls": 0}]:
        send("POST", f"{drill}/end")
        drill = "/drills/%d" % send("POST", "/drills", new_drill)["id"]
        planned = read_tree(drill)
        for label, change, waiting in [(correction, correction, 0), ("put back", homes[0], 10)]:
            register[top] = timed(label, lambda: send("PATCH", f"/households/{top}", change))
            tree = check_rules(drill, register, {top})
            assert sum(item["status"] == "assigned" for item in tree.values()) == waiting

    id = max(id for id in tree if "caller_id" in planned[id] and "caller_id" not in tree[id])
    request = {"household_id": id, "outcome": "needs_help"}
    timed("former caller", lambda: send("POST", f"{drill}/callers/{planned[id]['caller_id']}/calls", request))
    assert send("GET", f"{drill}/door-knocks")["items"][0]["household_id"] == id

    # The largest pause is the top's.
    send("POST", f"{drill}/end")
    drill = "/drills/%d" % send("POST", "/drills", new_drill)["id"]
    for action, waiting in [("pause", 0), ("resume", 10)]:
        timed(action, lambda: send("POST", f"{drill}/callers/{top}/{action}"))
        tree = check_rules(drill, register, {top})
        assert sum(item["status"] == "assigned" for item in tree.values()) == waiting


if __name__ == "__main__":
    with running_server(PORT):
        run_drill()
