#!/usr/bin/env python3
"""Times the built server's searches that go through every loose bone, and find nothing."""
import itertools

from harness import empty_quarry, expect, running_server, sql

MAX_SEARCH_SECONDS = 10  # README.md says that this is tested.


def add_ribs(prefix, count, side, is_broken, skeleton="null", element="null"):
    sql(f"""insert into bone select '{prefix}' || n, 1, '{side}', 400, {is_broken}, 'adult', 3, {skeleton}, {element}
              from generate_series(1, {count}) n""")


def start_with_loose_ribs():
    empty_quarry()
    expect(204, "PUT", "/bone-types/rib", {"is_paired": True, "count": 200})
    expect(201, "POST", "/skeletons", {"name": "A"})
    add_ribs("LOOSE-", 49000, "left", True)


def search(name):
    return expect(200, "GET", f"/skeletons/1/{name}", within=MAX_SEARCH_SECONDS)


def fragments_of_unknown_side():
    start_with_loose_ribs()
    add_ribs("A-", 400, "unknown", True, 1, "n")
    assert search("exclusions") == {"items": []}

    sql("update bone set side = 'left', is_broken = false where element > 200")
    assert search("candidates") == {"items": []}


# Every loose bone is alike, so one search finds a page at once, and the other has to try them all.
def every_shape_of_a_full_skeleton():
    start_with_loose_ribs()
    sql("update bone_type set name = repeat('r', 60)")  # Comparing two bones' types compares these.
    for side, is_broken in itertools.product(["left", "unknown"], [True, False]):
        sql(f"update bone set side = '{side}', is_broken = {is_broken} where skeleton_id is null")
        for whole_side, wholes, broken_side, places in [
            ("left", 0, "unknown", 400),
            ("left", 0, "unknown", 1),
            ("left", 200, "unknown", 200),
            ("right", 200, "left", 200),
            ("unknown", 200, "right", 200),
        ]:
            sql("delete from bone where skeleton_id = 1")
            add_ribs("A-", wholes, whole_side, False, 1, "n")
            add_ribs("B-", 1000 - wholes, broken_side, True, 1, f"{wholes} + 1 + n % {places}")
            assert sorted(len(search(name)["items"]) for name in ["candidates", "exclusions"]) == [0, 100]


with running_server():
    fragments_of_unknown_side()
    every_shape_of_a_full_skeleton()
