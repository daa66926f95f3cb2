#!/usr/bin/env python3
"""Runs the built server with its quotas full, and times it. Each step loads its own quarry."""
from harness import at_once, bone, empty_quarry, expect, label, running_server, sql


# The types are t1, t2 and so on, and the first 99 all have proportions to each other.
def fill_all_but_bones(types=500):
    empty_quarry()
    sql(f"""insert into bone_type (name, is_paired, count) select 't' || n, true, 200 from generate_series(1, {types}) n;
            insert into proportion select a, b, 0.5, 2
              from generate_series(1, 100) a, generate_series(1, 100) b where a <= b order by b, a limit 5000;
            insert into skeleton (name) select n::text from generate_series(1, 1000) n""")


# They're whole, and of five types. Skeleton 1 holds right ones, and the rest are left and loose.
def add_bones(count, held):
    sql(f"""insert into bone select lpad(n::text, 40, '0'), n % 5 + 1,
              case when n <= {held} then 'right' else 'left' end, 1000, false, 'adult', 0,
              case when n <= {held} then 1 end, case when n <= {held} then n end from generate_series(1, {count}) n""")


def expect_full(method, path, body, message):
    refusal = expect(409, method, path, body)
    assert (refusal["code"], refusal["error"]) == ("full", message), refusal


def quotas_of_the_quarry():
    fill_all_but_bones()
    add_bones(49900, held=999)
    statuses = at_once([("POST", "/bones", bone(n)) for n in range(49901, 50021)])
    assert statuses == [201] * 100 + [409] * 20, statuses
    expect_full("POST", "/bones", bone(60000), "there can be at most 50000 bones")
    expect_full("POST", "/skeletons", {"name": "more"}, "there can be at most 1000 skeletons")
    expect_full("PUT", "/bone-types/more", {"is_paired": True, "count": 1}, "there can be at most 500 bone types")
    expect_full("PUT", "/proportions/t499/t500", {"min": 1, "max": 2}, "there can be at most 5000 proportions")


def quota_of_a_skeleton():
    fill_all_but_bones()
    add_bones(50000, held=999)
    message = "a skeleton can have at most 1000 pieces"
    expect(204, "POST", "/skeletons/1/bones", {"label": label(1000)})
    expect_full("POST", "/skeletons/1/bones", {"label": label(1001)}, message)

    # A merge may fill a skeleton, and no more.
    expect(204, "POST", "/skeletons/2/bones", {"label": label(1001)})
    expect_full("POST", "/skeletons/2/merge", {"from": 1}, message)
    expect(204, "DELETE", f"/skeletons/1/bones/{label(1000)}")
    expect(204, "POST", "/skeletons/1/merge", {"from": 2})


def lists_and_searches():
    fill_all_but_bones()
    add_bones(50000, held=1000)
    assert len(expect(200, "GET", "/proportions")["items"]) == 5000
    assert len(expect(200, "GET", "/bones?type=t2")["items"]) == 200
    assert len(expect(200, "GET", "/skeletons/1")["elements"]) == 1000
    assert expect(200, "GET", "/minimum")["animals"] == 49  # Each type has 9,800 left ones.

    # Every loose bone is a candidate, so the search for exclusions goes through them all.
    assert len(expect(200, "GET", "/skeletons/1/candidates")["items"]) == 100
    assert expect(200, "GET", "/skeletons/1/exclusions")["items"] == []
    statuses = at_once([("GET", "/skeletons/1/exclusions"), ("GET", "/minimum")] * 4)
    assert statuses == [200] * 8, statuses

    # Now each clashes with every bone of the skeleton, in three ways.
    sql("update bone set layer = 1, maturity = 'juvenile', length_mm = 1 where skeleton_id is null")
    assert expect(200, "GET", "/skeletons/1/candidates")["items"] == []
    excluded = expect(200, "GET", "/skeletons/1/exclusions")["items"]
    assert [sum(len(reason["bones"]) for reason in each["reasons"]) for each in excluded] == [3000] * 100


# Fifty full skeletons all have to be checked again.
def recheck_full_skeletons():
    fill_all_but_bones()
    sql("""insert into bone select lpad(n::text, 40, '0'), n % 5 + 1, 'left', 1000, false, 'adult', 0,
             (n - 1) / 1000 + 1, n from generate_series(1, 50000) n""")
    expect(204, "PUT", "/proportions/t1/t2", {"min": 0.9, "max": 1.1})
    expect(204, "PUT", "/bone-types/t1", {"is_paired": True, "count": 200})
    expect(204, "PATCH", f"/bones/{label(7)}", {"length_mm": 1001})
    expect(204, "DELETE", "/skeletons/1")


# The database checks all 1,000 skeletons for a proportion, and for a type.
def recheck_many_skeletons():
    fill_all_but_bones()
    sql("""insert into bone select lpad(n::text, 40, '0'), n % 50 + 1, 'left', 1000, false, 'adult', 0,
             n / 50 + 1, n from generate_series(0, 49999) n""")
    expect(204, "PUT", "/proportions/t1/t2", {"min": 0.8, "max": 1.2})
    assert expect(409, "DELETE", "/bone-types/t90")["code"] == "has_proportions"
    sql("delete from proportion where 90 in (type_id, other_id)")
    expect(204, "DELETE", "/bone-types/t90")


# They're of every side and maturity, in every layer.
def minimum_of_fragments():
    fill_all_but_bones()
    sql("""insert into bone select lpad(n::text, 40, '0'), n / 12000 + 1,
             (array['left', 'right', 'unknown'])[n % 3 + 1], 1000, true,
             (array['juvenile', 'subadult', 'adult', 'unknown'])[n % 4 + 1], n / 12 % 1000
             from generate_series(1, 50000) n""")
    assert expect(200, "GET", "/minimum")["animals"] == 3000


def quick_writes(pieces, types):
    print(f"Skeletons of {pieces} pieces, of {types} types")
    fill_all_but_bones(types=499)  # This leaves room for a spare.

    # Where an animal couldn't have that many bones, they're joined fragments.
    is_joined = pieces > 199 * types
    sql(f"""insert into bone select lpad(n::text, 40, '0'), n % {types} + 1, 'left', 1000, {is_joined},
              'adult', 0, n / {pieces} + 2, {f"n % {types}" if is_joined else "n"}
              from generate_series(0, 48999) n""")
    expect(204, "PUT", "/bone-types/t1", {"is_paired": True, "count": 199})
    expect(204, "PUT", "/proportions/t2/t1", {"min": 0.7, "max": 1.3})
    expect(204, "PUT", "/proportions/t1/t2", {"min": 0.7, "max": 1.3})
    expect(204, "DELETE", "/proportions/t1/t1")
    expect(204, "PUT", "/bone-types/spare", {"is_paired": True, "count": 1})
    expect(204, "PUT", "/proportions/t1/spare", {"min": 1, "max": 2})
    expect(204, "DELETE", "/proportions/t1/spare")
    expect(204, "DELETE", "/bone-types/spare")
    expect(204, "PUT", "/proportions/t1/t1", {"min": 0.9, "max": 1.1})

    expect(201, "POST", "/bones", bone(49000))
    expect(204, "PATCH", f"/bones/{label(0)}", {"length_mm": 1001})
    expect(204, "DELETE", f"/skeletons/2/bones/{label(0)}")
    expect(204, "POST", "/skeletons/2/bones", {"label": label(0)})
    expect(204, "DELETE", f"/bones/{label(0)}")
    expect(204, "DELETE", "/skeletons/2")
    expect(204, "POST", "/skeletons/1000/merge", {"from": 3})


# The owner asks that each request take under a second in a quarry of this size.
def chained_dig(to_neighbor):
    print(f"200 types, each tied to the femur, and to a neighbor by {to_neighbor}")

    def quickly(*request):
        return expect(*request, within=1)

    # The femur is t1, and skeleton 1 has the hundred types after it.
    empty_quarry()
    sql(f"""insert into bone_type select n, 't' || n, true, 1 from generate_series(1, 200) n;
            insert into proportion select n, 1, 0.503, 1.997 from generate_series(2, 200) n;
            insert into proportion select n, n - 1, {to_neighbor} from generate_series(3, 200) n;
            insert into skeleton select n, n from generate_series(1, 50) n;
            insert into bone select lpad(n::text, 40, '0'), (n + 1) % 200 + 1, 'left', 1000, false,
              'adult', 0, case when n < 5000 then n / 100 + 1 end, case when n < 5000 then n end
              from generate_series(0, 49999) n;
            update bone set side = 'right' where skeleton_id is null""")
    quickly(204, "PUT", "/chaining", {"is_on": True})
    quickly(204, "PUT", "/proportions/t2/t1", {"min": 0.6, "max": 1.9})
    assert quickly(409, "PUT", "/proportions/t2/t9", {"min": 5, "max": 6})["code"] == "contradictory_proportions"
    assert quickly(409, "PUT", "/proportions/t101/t1", {"min": 1.2, "max": 1.9})["code"] == "does_not_fit"
    assert all("max_length_mm" in gap for gap in quickly(200, "GET", "/skeletons/1")["gaps"])
    assert len(quickly(200, "GET", "/skeletons/1/candidates")["items"]) == 100
    assert quickly(200, "GET", "/skeletons/1/exclusions")["items"] == []
    quickly(204, "POST", "/skeletons/1/bones", {"label": label(5000)})
    quickly(409, "PATCH", f"/bones/{label(5000)}", {"length_mm": 5000})
    quickly(200, "GET", "/minimum")

    sql("update bone set length_mm = 1 where skeleton_id is null")
    assert quickly(200, "GET", "/skeletons/1/candidates")["items"] == []
    excluded = quickly(200, "GET", "/skeletons/1/exclusions")["items"]
    assert [len(each["reasons"]) for each in excluded] == [100] * 100

    # Skeleton 2 has the other hundred types, and skeleton 3 the same as skeleton 1.
    quickly(204, "POST", "/skeletons/1/merge", {"from": 2})
    assert quickly(409, "POST", "/skeletons/1/merge", {"from": 3})["code"] == "does_not_fit"
    quickly(204, "PUT", "/chaining", {"is_on": False})


with running_server():
    quotas_of_the_quarry()
    quota_of_a_skeleton()
    lists_and_searches()
    recheck_full_skeletons()
    recheck_many_skeletons()
    minimum_of_fragments()
    for pieces, types in [(1000, 1), (1000, 10), (1000, 100), (499, 499), (100, 100), (50, 1)]:
        quick_writes(pieces, types)
    for to_neighbor in ["0.901, 1.099", "0.997, 1.003"]:
        chained_dig(to_neighbor)
