#!/usr/bin/env python3
"""Starts drills on the full registers that take the most work to plan, through the built server."""
import os
import sys
from concurrent.futures import ThreadPoolExecutor
from pathlib import Path

sys.dont_write_bytecode = True
from full_register import HOUSEHOLDS, PORT, running_server, send

HALF = HOUSEHOLDS // 2
MAX_CPU_SECONDS = 1.5  # Half of a request's limit.


def household(languages, max_calls):
    details = {"name": "佐藤", "block_id": 1, "address": "1-2-3", "phone": "03"}
    return {**details, "languages": languages, "max_calls": max_calls}


def two_groups():
    """Every search for one of the second group passes over all of the first, who have room."""
    first, second = ([f"z{group}{letter}" for letter in "abcdefghij"] for group in "ab")
    return [household(first, 100)] * HALF + [household(second, 1)] * HALF, [1, HOUSEHOLDS]


def cpu_seconds(server):
    user, system = Path(f"/proc/{server.pid}/stat").read_text().rpartition(")")[2].split()[11:13]
    return (int(user) + int(system)) / os.sysconf("SC_CLK_TCK")


def post_with_time_to_spare(server, label, path, body=None):
    before = cpu_seconds(server)
    reply = send("POST", path, body)
    used = cpu_seconds(server) - before
    print(f"{label}: {used:.2f} s of CPU time", flush=True)
    assert used < MAX_CPU_SECONDS, label
    return reply


def start(server, label, homes, confirmed_safe):
    """Puts these households in the place of those registered, and returns the new drill's path."""
    with ThreadPoolExecutor(4) as pool:
        list(pool.map(lambda at: send("PATCH", f"/households/{at + 1}", homes[at]), range(HOUSEHOLDS)))
    new_drill = {"name": label, "confirmed_safe": confirmed_safe}
    return "/drills/%d" % post_with_time_to_spare(server, label, "/drills", new_drill)["id"]


def run_drills(server):
    send("POST", "/blocks", {"name": "一丁目"})
    for _ in range(HOUSEHOLDS):
        send("POST", "/households", household(["ja"], 0))

    drill = start(server, "two groups", *two_groups())
    assert send("GET", drill)["households"] == {"reached": 2, "assigned": 4998, "door_knock": 0}


if __name__ == "__main__":
    with running_server(PORT) as server:
        run_drills(server)
