#!/usr/bin/env python3
"""Runs the built server with chaining on and every quota full, for the costliest proportions.

It takes minutes, so the gate leaves it out. README.md says how to run it.
"""
import os
import sys
import time
import urllib.request
from concurrent.futures import ThreadPoolExecutor

sys.path.insert(0, os.path.join(os.path.dirname(__file__), "..", "test"))
from harness import TOKEN, at_once, call, empty_quarry, expect, label, running_server, sql

# Each gives (min, max) for the types a > b, and the order in which to take 5,000 such pairs.
SHAPES = {
    "tight neighbors, and loose shortcuts": (
        "case when a = b + 1 then 0.997 else 0.501 end, case when a = b + 1 then 1.003 else 1.999 end", "a - b"),
    "every chain ties": ("1, 1", "a - b"),
    "at random": ("0.999 - a * b % 397 / 1000.0, 1.001 + (a + 7 * b) % 389 / 1000.0", "md5(a || ' ' || b)"),
    "long products, and then thousands of ties": (
        "case when a > 95 then 0.997 else 1 end, case when a > 95 then 999.983 else 2 ^ (a / 10 - b / 10) end",
        "a - b > 1, a"),
}


def name(number):
    return f"{number:060}"


def slowly(*request):
    return expect(*request, within=60)


# The page may be too large to keep, so this only counts its bones.
def count_exclusions():
    start, size, bones, tail = time.monotonic(), 0, 0, b""
    request = urllib.request.Request(
        os.environ["URL"] + "/skeletons/1/exclusions", headers={"Authorization": f"Bearer {TOKEN}"})
    with urllib.request.urlopen(request, timeout=60) as reply:
        while chunk := reply.read(1 << 20):
            size += len(chunk)
            bones += (tail[-7:] + chunk).count(b'{"bone":')
            tail = (tail + chunk[-60:])[-60:]
    print(f"{time.monotonic() - start:6.2f} s  {size:,} bytes of exclusions", flush=True)
    assert b'],"next":"' in tail and tail.endswith(b'"}'), tail
    return bones


def fill_skeletons(pieces, assigned):
    sql(f"""truncate bone;
            insert into skeleton select n, n from generate_series(1, 1000) n on conflict do nothing;
            insert into bone select lpad(n::text, 40, '0'), n % 500 + 1, 'left', 1000, false, 'adult', 0,
              case when n < {assigned} then n / {pieces} + 1 end, case when n < {assigned} then n end
              from generate_series(0, 49999) n""")


def fill_proportions(limits, order):
    empty_quarry()
    sql(f"""insert into bone_type select n, lpad(n::text, 60, '0'), true, 200 from generate_series(1, 500) n;
            insert into proportion select a, b, {limits}
              from generate_series(1, 500) a, generate_series(1, 500) b where a > b order by {order} limit 5000""")


def start_with_slow_chains(is_on):
    fill_proportions(*SHAPES["long products, and then thousands of ties"])
    slowly(204, "PUT", "/chaining", {"is_on": is_on})


def run(limits, order):
    fill_proportions(limits, order)
    for pieces in [50, 1000]:
        fill_skeletons(pieces, 50000)
        slowly(204, "PUT", "/chaining", {"is_on": False})
        slowly(204, "PUT", "/chaining", {"is_on": True})
    slowly(204, "PUT", f"/proportions/{any_proportion()}", {"min": 0.5, "max": 2})
    slowly(204, "PUT", f"/bone-types/{name(1)}", {"is_paired": True, "count": 199})

    fill_skeletons(500, 50000)
    slowly(204, "POST", "/skeletons/1/merge", {"from": 2})
    slowly(204, "POST", "/skeletons/1000/merge", {"from": 1})
    statuses = at_once([("POST", f"/skeletons/{n}/merge", {"from": n + 1}) for n in range(3, 19, 2)])
    assert statuses == [204] * 8, statuses

    fill_skeletons(1000, 984)
    assigning = [("POST", "/skeletons/1/bones", {"label": label(n)}) for n in range(984, 1000)]
    setting = ("PUT", f"/proportions/{any_proportion()}", {"min": 0.6, "max": 2})
    statuses = at_once([setting] + assigning)
    assert statuses == [204] * 17, statuses
    slowly(409, "PATCH", f"/bones/{label(499)}", {"length_mm": 1})
    assert len(slowly(200, "GET", "/skeletons/1")["gaps"]) == 500
    assert len(slowly(200, "GET", "/skeletons/1/candidates")["items"]) == 100
    assert slowly(200, "GET", "/skeletons/1/exclusions")["items"] == []
    statuses = at_once([("GET", "/skeletons/1/exclusions"), ("GET", "/skeletons/1")] * 4)
    assert statuses == [200] * 8, statuses

    sql("update bone set layer = 1, maturity = 'juvenile', length_mm = 1 where skeleton_id is null")
    assert count_exclusions() == 100


def any_proportion():
    return "{type}/{to}".format(**expect(200, "GET", "/proportions")["items"][0])


# Each of an excavator's writes conflicts with the lead's, which takes seconds.
def turn_on_while_digging():
    start_with_slow_chains(is_on=False)
    fill_skeletons(1000, 50000)
    with ThreadPoolExecutor(1) as pool:
        turning_on = pool.submit(call, "PUT", "/chaining", {"is_on": True})
        while not turning_on.done():
            assert call("DELETE", f"/skeletons/1/bones/{label(0)}")[0] == 204
            assert call("POST", "/skeletons/1/bones", {"label": label(0)})[0] == 204
    assert turning_on.result()[0] == 204, turning_on.result()


# So do an excavator's writes to a skeleton that another is being merged into.
def merge_while_digging():
    start_with_slow_chains(is_on=True)
    fill_skeletons(500, 50000)
    with ThreadPoolExecutor(1) as pool:
        merging = pool.submit(expect, 204, "POST", "/skeletons/1/merge", {"from": 2}, within=300)
        while not merging.done():
            assert call("DELETE", f"/skeletons/1/bones/{label(0)}")[0] == 204
            assert call("POST", "/skeletons/1/bones", {"label": label(0)})[0] == 204
    merging.result()
    assert len(slowly(200, "GET", "/skeletons/1")["elements"]) == 1000


# Each write takes seconds here, and its caller loses their access one second into it.
def lose_access_while_writing():
    start_with_slow_chains(is_on=True)
    merge = ("POST", "/skeletons/1/merge", {"from": 2})
    setting = ("PUT", f"/proportions/{any_proportion()}", {"min": 0.5, "max": 2})
    for role, write, (method, suffix, body), refusal in [
        ("excavator", merge, ("DELETE", "", None), 401),
        ("excavator", merge, ("POST", "/token", None), 401),
        ("lead", setting, ("PATCH", "", {"role": "excavator"}), 403),
    ]:
        sql("""truncate bone; insert into skeleton values (1, '1'), (2, '2') on conflict do nothing;
               insert into bone select 'L' || n, n, 'left', 1000, true, 'adult', 0, 2, n from generate_series(1, 500) n;
               insert into bone values ('R1', 1, 'right', 1000, true, 'adult', 0, 1, 1)""")
        account = "/accounts/{id}".format(**call("POST", "/accounts", {"name": "Ana", "role": role})[1])
        token = call("POST", f"{account}/token")[1]["token"]
        before = skeletons_and_proportions()
        with ThreadPoolExecutor(1) as pool:
            writing = pool.submit(call, *write, token)
            time.sleep(1)
            slowly(201 if suffix else 204, method, account + suffix, body)
            when_answered = skeletons_and_proportions()
        assert skeletons_and_proportions() == when_answered, f"{write} was saved too late"
        assert writing.result()[0] == (refusal if when_answered == before else 204), writing.result()


def skeletons_and_proportions():
    return call("GET", "/skeletons"), call("GET", "/proportions")


with running_server():
    lose_access_while_writing()
    for title, shape in SHAPES.items():
        print(f"Proportions: {title}", flush=True)
        run(*shape)
    turn_on_while_digging()
    merge_while_digging()
