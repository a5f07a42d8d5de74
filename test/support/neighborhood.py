"""A full register that's like a real one, and checks of the rules in a drill on it."""
from collections import Counter

from .service import HOUSEHOLDS, add_account, household, read_tree, send, timed

BLOCKS = 100
LARGE_BLOCK = 600  # More than a page of any other list holds.
CALLERS_AT_ONCE = 32


def random_household(rng, blocks, number):
    return household(
        name=f"佐藤 {number}",
        block_id=rng.choice(blocks),
        address="一丁目2-3",
        phone=f"03-0000-{number:04}",
        languages=rng.choices([["ja"], ["ja", "pt"], ["pt"], ["vi"]], [90, 4, 5, 1])[0],
        max_calls=rng.choice([0, 0, 0, 0, 3, 5]),
        needs_assistance=rng.random() < 0.1,
    )


def fill_register(rng):
    """Returns the households as they were sent and as they were added, and each block's leader."""
    blocks = [send("POST", "/blocks", {"name": f"Block {n}"})["id"] for n in range(BLOCKS)]
    homes = [random_household(rng, blocks, number) for number in range(HOUSEHOLDS)]
    homes[0].update(languages=["ja"], max_calls=10)
    for home in homes[-LARGE_BLOCK:]:
        home["block_id"] = blocks[-1]
    leaders = {block: add_account("leader", block_id=block) for block in blocks}
    added = timed("register", lambda: [send("POST", "/households", home) for home in homes])
    return homes, added, leaders


def check_callers(items, register, tree, block=None):
    """Each item has its own caller's details, unless it's read by the leader of another block."""
    for item in items:
        caller = register.get(tree[item["household_id"]].get("caller_id"))
        if caller and block in (None, caller["block_id"]):
            assert item["caller"] == {"name": caller["name"], "phone": caller["phone"]}
        else:
            assert "caller" not in item


def check_rules(drill, register, said_safe):
    tree = read_tree(drill)
    assert tree.keys() == register.keys()
    assert {id for id in tree if tree[id]["status"] == "reached"} == said_safe

    for caller, calls in Counter(item.get("caller_id") for item in tree.values()).items():
        assert caller is None or calls <= register[caller]["max_calls"]

    assigned = {id for id in tree if tree[id]["status"] == "assigned"}
    for id in assigned:
        caller = tree[id]["caller_id"]
        assert caller in assigned or caller in said_safe
        assert "paused" not in tree[caller]
        assert set(register[id]["languages"]) & set(register[caller]["languages"])

    knocks = send("GET", f"{drill}/door-knocks")["items"]
    assert {item["household_id"] for item in knocks} == tree.keys() - assigned - said_safe
    needs = [item["needs_assistance"] for item in knocks]
    assert needs == sorted(needs, reverse=True)
    check_callers([*tree.values(), *knocks], register, tree)
    return tree
