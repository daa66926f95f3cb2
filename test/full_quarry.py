#!/usr/bin/env python3
"""Runs the built server with every quota full, and with many excavators at once."""
import contextlib
import json
import os
import subprocess
import time
import urllib.error
import urllib.request
from concurrent.futures import ThreadPoolExecutor

TOKEN = "the-admin-token-for-this-script"
MAX_WRITE_SECONDS = 6  # Other writes may have to wait for one.


def call(method, path, body=None, token=TOKEN):
    request = urllib.request.Request(
        os.environ["URL"] + path,
        method=method,
        data=None if body is None else json.dumps(body).encode(),
        headers={"Authorization": f"Bearer {token}", "Content-Type": "application/json"},
    )
    try:
        reply = urllib.request.urlopen(request, timeout=300)
    except urllib.error.HTTPError as refusal:
        reply = refusal
    return reply.status, json.loads(reply.read() or "null")


def expect(status, method, path, body=None, within=None):
    start = time.monotonic()
    got, reply = call(method, path, body)
    seconds = time.monotonic() - start
    print(f"{seconds:6.2f} s  {got} {method} {path}", flush=True)
    assert got == status, reply
    if within or method != "GET":
        assert seconds < (within or MAX_WRITE_SECONDS), f"{method} {path} was too slow"
    return reply


def at_once(calls):
    with ThreadPoolExecutor(16) as pool:
        return sorted(pool.map(lambda each: call(*each)[0], calls))


# Filling the quarry through the routes would take minutes. The database's rules would add seconds
# to each load, so they're only on for the requests.
def sql(statements):
    script = f"""alter table bone disable trigger user; {statements};
                 alter table bone enable trigger user; analyze bone, bone_type, proportion, skeleton"""
    subprocess.run(["psql", "-Xq", os.environ["DATABASE_URL"], "-c", script], check=True)


def label(number):
    return f"{number:040}"


def bone(number):
    return {"label": label(number), "type": "t1", "side": "left", "length_mm": 1000,
            "is_broken": False, "maturity": "adult", "layer": 0}


def many_excavators():
    expect(204, "PUT", "/bone-types/t1", {"is_paired": True, "count": 5})
    statuses = at_once([("POST", "/bones", bone(n)) for n in range(200)])
    assert statuses == [201] * 200, statuses

    expect(201, "POST", "/skeletons", {"name": "first"})
    statuses = at_once([("POST", "/skeletons/1/bones", {"label": label(n)}) for n in range(64)])
    assert statuses == [204] * 5 + [409] * 59, statuses
    assert expect(200, "GET", "/minimum")["animals"] == 40


def merge_while_assigning():
    for _ in range(20):
        into, other = (call("POST", "/skeletons", {"name": name})[1]["id"] for name in ["into", "other"])
        targets = [into, other, other, into, other]
        calls = [("POST", f"/skeletons/{target}/bones", {"label": label(100 + n)}) for n, target in enumerate(targets)]
        calls.insert(2, ("POST", f"/skeletons/{into}/merge", {"from": other}))
        statuses = at_once(calls)

        # An assignment may come too late for the other skeleton. Every one that was accepted stands.
        held = len(call("GET", f"/skeletons/{into}")[1]["elements"])
        assert held >= 2 and statuses == [204] * (1 + held) + [404] * (5 - held), statuses
        assert call("DELETE", f"/skeletons/{into}")[0] == 204
    sql("alter sequence skeleton_id_seq restart 2")


def many_accounts():
    # Accounts have no quota.
    sql("""insert into account (name, role, token_hash)
             select repeat('\U0001F995', 100), 'lead', sha256(n::text::bytea) from generate_series(2, 100000) n;
           analyze account""")
    first = expect(200, "GET", "/accounts")
    second = expect(200, "GET", f"/accounts?after={first['next']}")
    assert [each["id"] for each in first["items"] + second["items"]] == list(range(1, 401))
    expect(204, "PATCH", "/accounts/100000", {"role": "excavator"})
    expect(204, "DELETE", "/accounts/100000")

    # Each is closed while tokens are being issued for it.
    for account in range(2, 22):
        issue = ("POST", f"/accounts/{account}/token")
        with ThreadPoolExecutor(3) as pool:
            before, closing, after = pool.map(
                lambda each: call(*each), [issue, ("DELETE", f"/accounts/{account}"), issue])
        assert closing[0] == 204, closing
        for status, reply in [before, after]:
            if status == 201:
                assert call("GET", "/bones", token=reply["token"])[0] == 401
            else:
                assert (status, reply["code"]) == (409, "account_closed"), reply


def full_quarry():
    # Skeleton 1 has 999 whole bones of five types, and they all have proportions to each other.
    sql("""
        delete from bone;
        update bone_type set count = 200;
        insert into bone_type select n, 't' || n, true, 200 from generate_series(2, 500) n;
        select setval('bone_type_id_seq', 500);
        insert into proportion select a, b, 0.5, 2
          from generate_series(1, 500) a, generate_series(1, 500) b where a <= b order by b, a limit 5000;
        insert into skeleton (name) select n::text from generate_series(2, 1000) n;
        insert into bone select lpad(n::text, 40, '0'), n % 5 + 1, 'right', 1000, false, 'adult', 0,
          case when n < 1000 then 1 end, case when n < 1000 then n end from generate_series(1, 49900) n;
        update bone set side = 'left' where skeleton_id is null
        """)
    statuses = at_once([("POST", "/bones", bone(n)) for n in range(49901, 50021)])
    assert statuses == [201] * 100 + [409] * 20, statuses
    assert expect(409, "POST", "/bones", bone(60000))["code"] == "full"
    assert expect(409, "POST", "/skeletons", {"name": "more"})["code"] == "full"
    assert expect(409, "PUT", "/bone-types/more", {"is_paired": True, "count": 1})["code"] == "full"
    assert expect(409, "PUT", "/proportions/t499/t500", {"min": 1, "max": 2})["code"] == "full"
    expect(204, "POST", "/skeletons/1/bones", {"label": label(1000)})
    assert expect(409, "POST", "/skeletons/1/bones", {"label": label(1001)})["code"] == "full"

    # A merge may fill a skeleton, and no more.
    expect(204, "POST", "/skeletons/2/bones", {"label": label(1001)})
    assert expect(409, "POST", "/skeletons/2/merge", {"from": 1})["code"] == "full"
    expect(204, "DELETE", f"/skeletons/1/bones/{label(1000)}")
    expect(204, "POST", "/skeletons/1/merge", {"from": 2})
    sql("insert into skeleton values (2, '2')")

    assert len(expect(200, "GET", "/proportions")["items"]) == 5000
    assert len(expect(200, "GET", "/bones?type=t2")["items"]) == 200
    assert len(expect(200, "GET", "/skeletons/1")["elements"]) == 1000
    assert expect(200, "GET", "/minimum")["animals"] == 50  # Nearly 10,000 of each type are left ones.

    # Every loose bone is a candidate, so the search for exclusions goes through them all.
    assert len(expect(200, "GET", "/skeletons/1/candidates")["items"]) == 100
    assert expect(200, "GET", "/skeletons/1/exclusions")["items"] == []
    statuses = at_once([("GET", "/skeletons/1/exclusions"), ("GET", "/minimum")] * 4)
    assert statuses == [200] * 8, statuses

    # Now each clashes with every bone of the skeleton, in three ways.
    sql("update bone set layer = 1, maturity = 'juvenile', length_mm = 1 where skeleton_id is null")
    assert expect(200, "GET", "/skeletons/1/candidates")["items"] == []
    excluded = expect(200, "GET", "/skeletons/1/exclusions")["items"]
    assert [sum(len(reason["bones"]) for reason in each["reasons"]) for each in excluded] == [3000] * 100

    # Fifty full skeletons all have to be checked again.
    sql("""delete from bone;
           insert into bone select lpad(n::text, 40, '0'), n % 5 + 1, 'left', 1000, false, 'adult', 0,
             (n - 1) / 1000 + 1, n from generate_series(1, 50000) n""")
    expect(204, "PUT", "/proportions/t1/t2", {"min": 0.9, "max": 1.1})
    expect(204, "PUT", "/bone-types/t1", {"is_paired": True, "count": 200})
    expect(204, "PATCH", f"/bones/{label(7)}", {"length_mm": 1001})
    expect(204, "DELETE", "/skeletons/1")

    # The database checks all 999 skeletons for a proportion, and for a type.
    sql("""delete from bone;
           insert into bone select lpad(n::text, 40, '0'), n % 50 + 1, 'left', 1000, false, 'adult', 0,
             n % 999 + 2, n from generate_series(1, 50000) n""")
    expect(204, "PUT", "/proportions/t1/t2", {"min": 0.8, "max": 1.2})
    assert expect(409, "DELETE", "/bone-types/t90")["code"] == "has_proportions"
    sql("delete from proportion where 90 in (type_id, other_id)")
    expect(204, "DELETE", "/bone-types/t90")

    # Fragments of every side and maturity, in every layer.
    sql("""update bone set skeleton_id = null, element = null, is_broken = true,
           side = (array['left', 'right', 'unknown'])[label::int % 3 + 1],
           maturity = (array['juvenile', 'subadult', 'adult', 'unknown'])[label::int % 4 + 1],
           layer = label::int / 12 % 1000, type_id = label::int / 12000 + 1""")
    assert expect(200, "GET", "/minimum")["animals"] == 3000


def quick_writes(pieces, types):
    print(f"Skeletons of {pieces} pieces, of {types} types")

    # Where an animal couldn't have that many bones, they're joined fragments.
    is_joined = pieces > 199 * types
    sql(f"""truncate bone;
            update bone_type set count = 200;
            insert into skeleton values (2, '2'), (3, '3') on conflict do nothing;
            insert into bone select lpad(n::text, 40, '0'), n % {types} + 1, 'left', 1000, {is_joined},
              'adult', 0, n / {pieces} + 2, {f"n % {types}" if is_joined else "n"}
              from generate_series(0, 48999) n where n % {types} + 1 in (select id from bone_type)""")
    expect(204, "PUT", "/bone-types/t1", {"is_paired": True, "count": 199})
    expect(204, "PUT", "/proportions/t2/t1", {"min": 0.7, "max": 1.3})
    expect(204, "PUT", "/proportions/t1/t2", {"min": 0.7, "max": 1.3})
    expect(204, "DELETE", "/proportions/t1/t1")
    expect(204, "PUT", "/bone-types/spare", {"is_paired": True, "count": 1})
    expect(204, "PUT", "/proportions/t1/spare", {"min": 1, "max": 2})
    expect(204, "DELETE", "/proportions/t1/spare")
    expect(204, "DELETE", "/bone-types/spare")
    expect(204, "PUT", "/proportions/t1/t1", {"min": 0.9, "max": 1.1})

    expect(201, "POST", "/bones", bone(49000))
    expect(204, "PATCH", f"/bones/{label(0)}", {"length_mm": 1001})
    expect(204, "DELETE", f"/skeletons/2/bones/{label(0)}")
    expect(204, "POST", "/skeletons/2/bones", {"label": label(0)})
    expect(204, "DELETE", f"/bones/{label(0)}")
    expect(204, "DELETE", "/skeletons/2")
    expect(204, "POST", "/skeletons/1000/merge", {"from": 3})


def chained_dig(to_neighbor):
    print(f"200 types, each tied to the femur, and to a neighbor by {to_neighbor}")

    def quickly(*request):
        return expect(*request, within=1)

    # The femur is t1, and skeleton 1 has the hundred types after it.
    quickly(204, "PUT", "/chaining", {"is_on": False})
    sql(f"""truncate bone; delete from skeleton; delete from proportion; delete from bone_type;
            insert into bone_type select n, 't' || n, true, 1 from generate_series(1, 200) n;
            insert into proportion select n, 1, 0.503, 1.997 from generate_series(2, 200) n;
            insert into proportion select n, n - 1, {to_neighbor} from generate_series(3, 200) n;
            insert into skeleton select n, n from generate_series(1, 50) n;
            insert into bone select lpad(n::text, 40, '0'), (n + 1) % 200 + 1, 'left', 1000, false,
              'adult', 0, case when n < 5000 then n / 100 + 1 end, case when n < 5000 then n end
              from generate_series(0, 49999) n;
            update bone set side = 'right' where skeleton_id is null""")
    quickly(204, "PUT", "/chaining", {"is_on": True})
    quickly(204, "PUT", "/proportions/t2/t1", {"min": 0.6, "max": 1.9})
    assert quickly(409, "PUT", "/proportions/t2/t9", {"min": 5, "max": 6})["code"] == "contradictory_proportions"
    assert quickly(409, "PUT", "/proportions/t101/t1", {"min": 1.2, "max": 1.9})["code"] == "does_not_fit"
    assert all("max_length_mm" in gap for gap in quickly(200, "GET", "/skeletons/1")["gaps"])
    assert len(quickly(200, "GET", "/skeletons/1/candidates")["items"]) == 100
    assert quickly(200, "GET", "/skeletons/1/exclusions")["items"] == []
    quickly(204, "POST", "/skeletons/1/bones", {"label": label(5000)})
    quickly(409, "PATCH", f"/bones/{label(5000)}", {"length_mm": 5000})
    quickly(200, "GET", "/minimum")

    sql("update bone set length_mm = 1 where skeleton_id is null")
    assert quickly(200, "GET", "/skeletons/1/candidates")["items"] == []
    excluded = quickly(200, "GET", "/skeletons/1/exclusions")["items"]
    assert [len(each["reasons"]) for each in excluded] == [100] * 100

    # Skeleton 2 has the other hundred types, and skeleton 3 the same as skeleton 1.
    quickly(204, "POST", "/skeletons/1/merge", {"from": 2})
    assert quickly(409, "POST", "/skeletons/1/merge", {"from": 3})["code"] == "does_not_fit"


def wait_until_up():
    for _ in range(300):
        try:
            return urllib.request.urlopen(os.environ["URL"] + "/healthz", timeout=5).close()
        except OSError:
            time.sleep(0.1)
    raise SystemExit("the server didn't start")


@contextlib.contextmanager
def running_server():
    server = subprocess.Popen([os.environ["PROGRAM"]], env={**os.environ, "ADMIN_TOKEN": TOKEN})
    try:
        wait_until_up()
        yield
    finally:
        server.terminate()
        server.wait()


if __name__ == "__main__":
    with running_server():
        many_excavators()
        merge_while_assigning()
        many_accounts()
        full_quarry()
        for pieces, types in [(1000, 1), (1000, 10), (1000, 100), (500, 500), (100, 100), (50, 1)]:
            quick_writes(pieces, types)
        for to_neighbor in ["0.901, 1.099", "0.997, 1.003"]:
            chained_dig(to_neighbor)
