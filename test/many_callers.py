#!/usr/bin/env python3
"""Runs the built server with many callers at once."""
from concurrent.futures import ThreadPoolExecutor

from harness import at_once, bone, call, empty_quarry, expect, label, running_server, sql


def many_excavators():
    empty_quarry()
    expect(204, "PUT", "/bone-types/t1", {"is_paired": True, "count": 5})
    statuses = at_once([("POST", "/bones", bone(n)) for n in range(200)])
    assert statuses == [201] * 200, statuses

    expect(201, "POST", "/skeletons", {"name": "first"})
    statuses = at_once([("POST", "/skeletons/1/bones", {"label": label(n)}) for n in range(64)])
    assert statuses == [204] * 5 + [409] * 59, statuses
    assert expect(200, "GET", "/minimum")["animals"] == 40


def merge_while_assigning():
    empty_quarry()
    expect(204, "PUT", "/bone-types/t1", {"is_paired": True, "count": 5})
    for n in range(5):
        expect(201, "POST", "/bones", bone(n))

    for _ in range(20):
        into, other = (call("POST", "/skeletons", {"name": name})[1]["id"] for name in ["into", "other"])
        targets = [into, other, other, into, other]
        calls = [("POST", f"/skeletons/{target}/bones", {"label": label(n)}) for n, target in enumerate(targets)]
        calls.insert(2, ("POST", f"/skeletons/{into}/merge", {"from": other}))
        statuses = at_once(calls)

        # An assignment may come too late for the other skeleton. Every one that was accepted stands.
        held = len(call("GET", f"/skeletons/{into}")[1]["elements"])
        assert held >= 2 and statuses == [204] * (1 + held) + [404] * (5 - held), statuses
        assert call("DELETE", f"/skeletons/{into}")[0] == 204


# Accounts have no quota. No other step adds any, so these have the ids 2 to 100,000.
def many_accounts():
    sql("""insert into account (name, role, token_hash)
             select repeat('\U0001F995', 100), 'lead', sha256(n::text::bytea) from generate_series(2, 100000) n;
           analyze account""")
    first = expect(200, "GET", "/accounts")
    second = expect(200, "GET", f"/accounts?after={first['next']}")
    assert [each["id"] for each in first["items"] + second["items"]] == list(range(1, 401))
    expect(204, "PATCH", "/accounts/100000", {"role": "excavator"})
    expect(204, "DELETE", "/accounts/100000")

    # Each is closed while tokens are being issued for it.
    for account in range(2, 22):
        issue = ("POST", f"/accounts/{account}/token")
        with ThreadPoolExecutor(3) as pool:
            before, closing, after = pool.map(
                lambda each: call(*each), [issue, ("DELETE", f"/accounts/{account}"), issue])
        assert closing[0] == 204, closing
        for status, reply in [before, after]:
            if status == 201:
                assert call("GET", "/bones", token=reply["token"])[0] == 401
            else:
                assert (status, reply["code"]) == (409, "account_closed"), reply


with running_server():
    many_excavators()
    merge_while_assigning()
    many_accounts()
