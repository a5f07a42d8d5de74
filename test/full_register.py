#!/usr/bin/env python3
"""Runs a drill on a full register through the built server, with many callers reporting at once."""
import os
import random
import sys
from concurrent.futures import ThreadPoolExecutor

sys.dont_write_bytecode = True
from support.neighborhood import CALLERS_AT_ONCE, check_callers, check_rules, fill_register
from support.service import PORT, read_tree, running_server, send, start_drill, timed

REPORTS = int(os.environ.get("REPORTS", 300))


def check_leaders(drill, register, tree, leaders):
    """Each leader gets all of their block's door knocks, however many there are, and no others."""
    for block, token in leaders.items():
        knocks = send("GET", f"{drill}/door-knocks", token=token)["items"]
        assert sorted(item["household_id"] for item in knocks) == [
            id
            for id, item in tree.items()
            if register[id]["block_id"] == block and item["status"] not in ("reached", "assigned")
        ]
        needs = [register[item["household_id"]]["needs_assistance"] for item in knocks]
        assert needs == sorted(needs, reverse=True)
        rows = send("GET", f"{drill}/households", token=token)["items"]
        check_callers(rows + knocks, register, tree, block)


def make_calls(drill, register, said_safe, rng):
    """Has the reached households make their calls, a tier at a time. One in ten meets silence."""
    made = 0
    while made < REPORTS:
        due = [
            (item["caller_id"], id, "safe" if rng.random() < 0.9 else "no_answer")
            for id, item in check_rules(drill, register, said_safe).items()
            if item["status"] == "assigned" and item["caller_id"] in said_safe
        ][: REPORTS - made]
        if not due:
            break

        def report(call):
            caller, id, outcome = call
            send("POST", f"{drill}/callers/{caller}/calls", {"household_id": id, "outcome": outcome})

        with ThreadPoolExecutor(CALLERS_AT_ONCE) as pool:
            list(pool.map(report, due))
        said_safe.update(id for _, id, outcome in due if outcome == "safe")
        made += len(due)
    return made


def run_drill():
    rng = random.Random(1)
    homes, added, leaders = fill_register(rng)
    register = {home["id"]: home for home in added}
    assert send("POST", "/households", homes[0], expect=[409])["code"] == "register_full"

    top = added[0]["id"]
    drill = timed("start", lambda: start_drill([top]))
    said_safe = {top}
    made = timed("calls", lambda: make_calls(drill, register, said_safe, rng))
    check_leaders(drill, register, check_rules(drill, register, said_safe), leaders)
    print(made, "calls left", send("GET", drill)["households"])
    timed("end", lambda: send("POST", f"{drill}/end"))

    # The largest hand-over: the top goes silent, so every branch is stranded and none can be taken.
    drill = start_drill([top])
    for outcome, said_safe in [("no_answer", set()), ("safe", {top})]:
        knock = {"household_id": top, "outcome": outcome}
        timed(f"top is {outcome}", lambda: send("POST", f"{drill}/door-knocks", knock))
        check_leaders(drill, register, check_rules(drill, register, said_safe), leaders)

    # The largest correction: the top can no longer make any call, which strands everyone too.
    for correction in [{"languages": ["th"]}, {"max_calls": 0}]:
        send("POST", f"{drill}/end")
        drill = start_drill([top])
        planned = read_tree(drill)
        for label, change, waiting in [(correction, correction, 0), ("put back", homes[0], 10)]:
            register[top] = timed(label, lambda: send("PATCH", f"/households/{top}", change))
            tree = check_rules(drill, register, {top})
            assert sum(item["status"] == "assigned" for item in tree.values()) == waiting

    id = max(id for id in tree if "caller_id" in planned[id] and "caller_id" not in tree[id])
    request = {"household_id": id, "outcome": "needs_help"}
    timed("former caller", lambda: send("POST", f"{drill}/callers/{planned[id]['caller_id']}/calls", request))
    assert send("GET", f"{drill}/door-knocks")["items"][0]["household_id"] == id

    # The largest pause is the top's.
    send("POST", f"{drill}/end")
    drill = start_drill([top])
    for action, waiting in [("pause", 0), ("resume", 10)]:
        timed(action, lambda: send("POST", f"{drill}/callers/{top}/{action}"))
        tree = check_rules(drill, register, {top})
        assert sum(item["status"] == "assigned" for item in tree.values()) == waiting


if __name__ == "__main__":
    with running_server(PORT):
        run_drill()
