"""Starts the built server, and talks to it and to its database."""
import contextlib
import json
import os
import subprocess
import time
import urllib.error
import urllib.request

ADMIN_TOKEN = os.urandom(16).hex()
PSQL = ["psql", "-qXAt", "-v", "ON_ERROR_STOP=1", os.environ["DATABASE_URL"]]
CROWD = 24  # This is more callers than the server has connections to its database.


@contextlib.contextmanager
def running_server():
    server = subprocess.Popen([os.environ["PROGRAM"]], env={**os.environ, "ADMIN_TOKEN": ADMIN_TOKEN})
    try:
        wait_until_up()
        yield server
    finally:
        server.terminate()
        server.wait()


def wait_until_up():
    for _ in range(300):
        try:
            return urllib.request.urlopen(os.environ["URL"] + "/healthz").close()
        except urllib.error.URLError:
            time.sleep(0.1)
    raise SystemExit("the server didn't start")


def call(token, path, body=None, method=None):
    request = urllib.request.Request(
        os.environ["URL"] + path,
        method=method,
        data=None if body is None else json.dumps(body).encode(),
        headers={"authorization": f"Bearer {token}", "content-type": "application/json"},
    )
    with urllib.request.urlopen(request, timeout=150) as reply:
        return json.load(reply)


def hire(role):
    account = call(ADMIN_TOKEN, "/accounts", {"name": f"a {role}", "role": role})
    return call(ADMIN_TOKEN, f"/accounts/{account['id']}/token", {})["token"]


def run_sql(script):
    """Returns the rows that the script printed, one to a line."""
    return subprocess.run(PSQL, input=script, text=True, check=True, stdout=subprocess.PIPE).stdout


@contextlib.contextmanager
def locked(table, mode="access exclusive"):
    with subprocess.Popen(PSQL, stdin=subprocess.PIPE, stdout=subprocess.PIPE, text=True) as holder:
        print(f"begin; lock {table} in {mode} mode; select 'locked';", file=holder.stdin, flush=True)
        assert holder.stdout.readline() == "locked\n"
        yield


@contextlib.contextmanager
def timed(what):
    started = time.monotonic()
    yield
    print(f"{what}: {time.monotonic() - started:.2f} s")
