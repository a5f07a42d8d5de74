#!/usr/bin/env python3
"""Checks that the largest time-outs come within 5 seconds, with two copies of the server running.

That's real time, so it needs the machine to itself. After `stet build`, run this in an empty folder:

    PROGRAM=$PROJECT/tmp/main PORT=8090 sh $PROJECT/kit/bin/with-database $PROJECT/slow/time_outs.py
"""
import random
import sys
from concurrent.futures import ThreadPoolExecutor
from pathlib import Path

sys.dont_write_bytecode = True
sys.path.append(str(Path(__file__).resolve().parent.parent / "test"))
from support.neighborhood import CALLERS_AT_ONCE, check_rules, fill_register
from support.service import (
    PORT, due_time, read_tree, running_server, send, start_drill, timed, wait_for_pause,
)


def idle_top(register, top):
    """The top is idle while both copies are kept busy with knocks."""
    drill = start_drill([top], call_seconds=3)
    due = due_time(drill, top)
    doors = [id for id in register if register[id]["max_calls"] == 0]
    is_done = False

    def keep_knocking(at):
        while not is_done:
            knock = {"household_id": doors.pop(), "outcome": "no_answer"}
            send("POST", f"{drill}/door-knocks", knock, port=PORT + at % 2)

    with ThreadPoolExecutor(CALLERS_AT_ONCE) as pool:
        knocking = [pool.submit(keep_knocking, at) for at in range(CALLERS_AT_ONCE)]
        try:
            wait_for_pause("top, under load", drill, top, due)
        finally:
            is_done = True
    for task in knocking:
        task.result()
    assert all(item["status"] != "assigned" for item in check_rules(drill, register, {top}).values())
    send("POST", f"{drill}/end")


def idle_volunteers(register):
    """Every volunteer is reached, so all who have calls fall due together."""
    volunteers = {id for id in register if register[id]["max_calls"] > 0}
    drill = start_drill(volunteers)
    busy = {id for id, item in read_tree(drill).items() if item["calls"] > 0}
    timed("set a deadline", lambda: send("PATCH", drill, {"call_seconds": 4}))
    wait_for_pause(f"{len(busy)} callers", drill, min(busy), due_time(drill, min(busy)))
    timed("remove it", lambda: send("PATCH", drill, {"call_seconds": None}))
    tree = check_rules(drill, register, volunteers)
    assert {id for id, item in tree.items() if item.get("paused") == "overdue"} == busy


if __name__ == "__main__":
    with running_server(PORT), running_server(PORT + 1):
        _, added, _ = fill_register(random.Random(1))
        register = {home["id"]: home for home in added}
        idle_top(register, added[0]["id"])
        idle_volunteers(register)
