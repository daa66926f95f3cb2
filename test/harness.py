"""What the scripts share. It has no #! line, so the gate doesn't run it as one."""
import contextlib
import json
import os
import subprocess
import time
import urllib.error
import urllib.request
from concurrent.futures import ThreadPoolExecutor

TOKEN = "the-admin-token-for-this-script"
MAX_WRITE_SECONDS = 6  # Other writes may have to wait for one.


def send(method, path, body, token):
    request = urllib.request.Request(
        os.environ["URL"] + path,
        method=method,
        data=None if body is None else json.dumps(body).encode(),
        headers={"Authorization": f"Bearer {token}", "Content-Type": "application/json"},
    )
    try:
        reply = urllib.request.urlopen(request, timeout=300)
    except urllib.error.HTTPError as refusal:
        reply = refusal
    return reply.status, reply.read() or b"null"


def call(method, path, body=None, token=TOKEN):
    status, text = send(method, path, body, token)
    return status, json.loads(text)


# The clock stops at the reply's last byte. Parsing a large page is slow, and isn't the server's time.
def expect(status, method, path, body=None, within=None):
    start = time.monotonic()
    got, text = send(method, path, body, TOKEN)
    seconds = time.monotonic() - start
    reply = json.loads(text)
    print(f"{seconds:6.2f} s  {got} {method} {path}", flush=True)
    assert got == status, reply
    if within or method != "GET":
        assert seconds < (within or MAX_WRITE_SECONDS), f"{method} {path} was too slow"
    return reply


def at_once(calls):
    with ThreadPoolExecutor(16) as pool:
        return sorted(pool.map(lambda each: call(*each)[0], calls))


# Filling the quarry through the routes would take minutes. The database's rules would add seconds
# to each load, so they're only on for the requests.
def sql(statements):
    script = f"""alter table bone disable trigger user; {statements};
                 alter table bone enable trigger user; analyze bone, bone_type, proportion, skeleton"""
    subprocess.run(["psql", "-Xq", os.environ["DATABASE_URL"], "-c", script], check=True)


# Each step of a script begins with this, so that none depends on another. It leaves the accounts.
def empty_quarry():
    sql("""update chaining set is_on = false;
           truncate bone; delete from skeleton; delete from proportion; delete from bone_type;
           alter sequence skeleton_id_seq restart; alter sequence bone_type_id_seq restart""")


def label(number):
    return f"{number:040}"


def bone(number):
    return {"label": label(number), "type": "t1", "side": "left", "length_mm": 1000,
            "is_broken": False, "maturity": "adult", "layer": 0}


def wait_until_up():
    for _ in range(300):
        try:
            return urllib.request.urlopen(os.environ["URL"] + "/healthz", timeout=5).close()
        except OSError:
            time.sleep(0.1)
    raise SystemExit("the server didn't start")


@contextlib.contextmanager
def running_server():
    server = subprocess.Popen([os.environ["PROGRAM"]], env={**os.environ, "ADMIN_TOKEN": TOKEN})
    try:
        wait_until_up()
        yield
    finally:
        server.terminate()
        server.wait()
