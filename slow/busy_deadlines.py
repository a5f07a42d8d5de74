#!/usr/bin/env python3
"""Checks deadlines on one copy of the server that has more to do than it can keep up with.

That's real time, so it needs the machine to itself. Run it as time_outs.py says.
"""
import sys
import time
from concurrent.futures import ThreadPoolExecutor
from pathlib import Path

sys.dont_write_bytecode = True
sys.path.append(str(Path(__file__).resolve().parent.parent / "test"))
from full_register import HOUSEHOLDS, PORT, read_tree, running_server, send
from time_outs import due_time


def register(ids, max_calls):
    home = {"name": "佐藤", "block_id": 1, "address": "1-2-3", "phone": "03", "languages": ["ja"]}
    for _ in ids:
        send("POST", "/households", {**home, "max_calls": max_calls})


def add_resident(id):
    account = send("POST", "/accounts", {"name": "佐藤", "role": "resident", "household_id": id})
    return send("POST", f"/accounts/{account['id']}/token")["token"]


def start(confirmed_safe, call_seconds):
    new_drill = {"name": "April", "confirmed_safe": confirmed_safe, "call_seconds": call_seconds}
    return "/drills/%d" % send("POST", "/drills", new_drill)["id"]


def reports_in_time(tokens, early):
    """All of these callers report at once, this many seconds before they're due."""
    drill = start(list(tokens), 20)
    callees = {item.get("caller_id"): id for id, item in read_tree(drill).items()}
    due = due_time(drill, 1)

    def report(caller):
        time.sleep(due - early - time.time())
        body = {"household_id": callees[caller], "outcome": "safe"}
        send("POST", f"{drill}/callers/{caller}/calls", body, token=tokens[caller])

    with ThreadPoolExecutor(len(tokens)) as pool:
        list(pool.map(report, tokens))
    print(f"{len(tokens)} reports, {early} s early: done {time.time() - due:.2f} s after", flush=True)
    tree = read_tree(drill)
    assert all(tree[callees[caller]]["status"] == "reached" for caller in tokens)
    assert not any("paused" in item for item in tree.values())
    send("POST", f"{drill}/end")


with running_server(PORT):
    send("POST", "/blocks", {"name": "一丁目"})
    register(range(400), 100)
    register(range(400, HOUSEHOLDS), 0)
    tokens = {id: add_resident(id) for id in range(1, 401)}
    for early in [5, 0.5]:
        reports_in_time(tokens, early)
