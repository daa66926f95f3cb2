#!/usr/bin/env python3
"""Times the built server's searches that go through every loose bone, and find nothing."""
from full_quarry import expect, running_server, sql

MAX_SEARCH_SECONDS = 10  # README.md promises this.


def add_ribs(prefix, count, side, is_broken, skeleton="null", element="null"):
    sql(f"""insert into bone select '{prefix}' || n, 1, '{side}', 400, {is_broken}, 'adult', 3, {skeleton}, {element}
              from generate_series(1, {count}) n""")


def expect_empty(search):
    assert expect(200, "GET", f"/skeletons/1/{search}", within=MAX_SEARCH_SECONDS) == {"items": []}


def fragments_of_unknown_side():
    add_ribs("LOOSE-", 49000, "left", True)
    add_ribs("A-", 400, "unknown", True, 1, "n")
    expect_empty("exclusions")

    sql("update bone set side = 'left', is_broken = false where element > 200")
    expect_empty("candidates")


with running_server():
    expect(204, "PUT", "/bone-types/rib", {"is_paired": True, "count": 200})
    expect(201, "POST", "/skeletons", {"name": "A"})
    fragments_of_unknown_side()
