#!/usr/bin/env python3
"""Checks deadlines on one copy of the server that has more to do than it can keep up with.

That's real time, so it needs the machine to itself. Run it as time_outs.py says.
"""
import sys
import time
import uuid
from concurrent.futures import ThreadPoolExecutor
from pathlib import Path

sys.dont_write_bytecode = True
sys.path.append(str(Path(__file__).resolve().parent.parent / "test"))
from support.service import (
    HOUSEHOLDS, PORT, add_account, due_time, household, read_tree, running_server, send, start_drill,
    timed, wait_for_pause,
)


def reports_in_time(tokens, early):
    """All of these callers report at once, this many seconds before they're due."""
    drill = start_drill(tokens, call_seconds=20)
    callees = {item.get("caller_id"): id for id, item in read_tree(drill).items()}
    due = due_time(drill, 1)

    def report(caller):
        time.sleep(due - early - time.time())
        body = {"household_id": callees[caller], "outcome": "safe"}
        send("POST", f"{drill}/callers/{caller}/calls", body, token=tokens[caller])

    with ThreadPoolExecutor(len(tokens)) as pool:
        list(pool.map(report, tokens))
    print(f"{len(tokens)} reports, {early} s early: done {time.time() - due:.2f} s after", flush=True)
    tree = read_tree(drill)
    assert all(tree[callees[caller]]["status"] == "reached" for caller in tokens)
    assert not any("paused" in item for item in tree.values())
    send("POST", f"{drill}/end")


def refused_reports(households, token, has_keys):
    """The top is idle, while the last household keeps sending a report that's refused."""
    drill = start_drill([1], call_seconds=5)
    is_done = False

    def keep_reporting():
        while not is_done:
            body = {"household_id": 1, "outcome": "safe"}
            key = str(uuid.uuid4()) if has_keys else None
            reply = send("POST", f"{drill}/callers/{households}/calls", body, [409], token, key=key)
            assert reply["code"] == "not_your_call"

    with ThreadPoolExecutor(4) as pool:
        reporting = [pool.submit(keep_reporting) for _ in range(4)]
        try:
            wait_for_pause(f"refusals on {households}", drill, 1, due_time(drill, 1))
            assert len(send("GET", f"{drill}/door-knocks")["items"]) == households - 1
        finally:
            is_done = True
    for task in reporting:
        task.result()
    send("POST", f"{drill}/end")


def load(callers, calls_each):
    """With no deadline, callers all begin at once, and each waits for a reply before the next call."""
    drill = start_drill(range(1, 401))
    calls = [(item["caller_id"], id) for id, item in read_tree(drill).items() if "caller_id" in item]

    def make_calls(first):
        for caller, id in calls[first::callers][:calls_each]:
            send("POST", f"{drill}/callers/{caller}/calls", {"household_id": id, "outcome": "safe"})

    with ThreadPoolExecutor(callers) as pool:
        timed(f"{calls_each} each from {callers}", lambda: list(pool.map(make_calls, range(callers))))
    send("POST", f"{drill}/end")


with running_server(PORT):
    send("POST", "/blocks", {"name": "一丁目"})
    for added, households in [(1000, 1000), (HOUSEHOLDS - 1000, HOUSEHOLDS)]:
        for _ in range(added):
            send("POST", "/households", household(["ja"], 3))
        for has_keys in [False, True]:
            refused_reports(households, add_account("resident", household_id=households), has_keys)

    for id in range(1, HOUSEHOLDS + 1):
        send("PATCH", f"/households/{id}", {"max_calls": 100 if id <= 400 else 0})
    tokens = {id: add_account("resident", household_id=id) for id in range(1, 401)}
    for early in [5, 0.5]:
        reports_in_time(tokens, early)
    load(1000, 1)
    load(200, 12)
