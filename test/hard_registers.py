#!/usr/bin/env python3
"""Starts drills on the full registers that take the most work to plan, through the built server."""
import os
import sys
from concurrent.futures import ThreadPoolExecutor
from itertools import product
from pathlib import Path
from string import ascii_lowercase

sys.dont_write_bytecode = True
from support.service import HOUSEHOLDS, PORT, household, running_server, send, start_drill

HALF = HOUSEHOLDS // 2
MAX_CPU_SECONDS = 1.5  # Half of a request's limit.
CODES = ["".join(letters) for letters in product(ascii_lowercase, repeat=3)]


# Planning goes in rounds, and in each it searches the callers for every household that's waiting.
# These registers make the most of each of those, and some can't be handed over cheaply either.
# Each returns its households and the ids that are confirmed safe. Everyone else can get a caller.


def two_groups():
    """Every search for one of the second group passes over all of the first, who have room."""
    first, second = ([f"z{group}{letter}" for letter in "abcdefghij"] for group in "ab")
    return [household(first, 100)] * HALF + [household(second, 1)] * HALF, [1, HOUSEHOLDS]


def many_idle():
    """Half are reached and have room, and can't talk to the rest, who form a single chain."""
    homes = [household(CODES[:10], 1)] * HALF + [household(CODES[10:20], 100)] * HALF
    return homes, [1, *range(HALF + 1, HOUSEHOLDS + 1)]


def most_rounds():
    """Each household can talk only to the one before and the one after, so a round places one."""
    return [household(CODES[3 * at : 3 * at + 4], 100) for at in range(HOUSEHOLDS)], [1]


def rounds_beside_idle():
    """There are many rounds, and in each there are many callers and languages to look through."""
    links = [household(CODES[6 * at : 6 * at + 10], 100) for at in range(HALF)]
    return links + [household(CODES[-10:], 100)] * HALF, [1, *range(HALF + 1, HOUSEHOLDS + 1)]


def crowd_in_vain():
    """Round after round, a crowd's language is on offer, but a volunteer takes that one call."""
    links = [CODES[at : at + 2] for at in range(HOUSEHOLDS // 2)]
    homes = [household(link + ["ja"] * (at % 2), 1) for at, link in enumerate(links)]
    crowd = [household([*CODES[-9:], "ja"], 1)] * HALF
    return homes[::2] + crowd + homes[1::2][::-1], [1]


def cpu_seconds(server):
    user, system = Path(f"/proc/{server.pid}/stat").read_text().rpartition(")")[2].split()[11:13]
    return (int(user) + int(system)) / os.sysconf("SC_CLK_TCK")


def with_time_to_spare(server, label, request):
    before = cpu_seconds(server)
    reply = request()
    used = cpu_seconds(server) - before
    print(f"{label}: {used:.2f} s of CPU time", flush=True)
    assert used < MAX_CPU_SECONDS, label
    return reply


def start(server, label, homes, confirmed_safe):
    """Puts these households in the place of those registered, and returns the new drill's path."""
    with ThreadPoolExecutor(4) as pool:
        list(pool.map(lambda at: send("PATCH", f"/households/{at + 1}", homes[at]), range(HOUSEHOLDS)))
    return with_time_to_spare(server, label, lambda: start_drill(confirmed_safe))


def run_drills(server):
    send("POST", "/blocks", {"name": "一丁目"})
    for _ in range(HOUSEHOLDS):
        send("POST", "/households", household(["ja"], 0))

    for register in [two_groups, many_idle, most_rounds, rounds_beside_idle, crowd_in_vain]:
        homes, confirmed_safe = register()
        drill = start(server, register.__name__, homes, confirmed_safe)
        reached = len(confirmed_safe)
        counts = {"reached": reached, "assigned": HOUSEHOLDS - reached, "door_knock": 0}
        assert send("GET", drill)["households"] == counts
        with_time_to_spare(server, "  pausing its top", lambda: send("POST", f"{drill}/callers/1/pause"))
        send("POST", f"{drill}/end")


if __name__ == "__main__":
    with running_server(PORT) as server:
        run_drills(server)
