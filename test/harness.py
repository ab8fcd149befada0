"""Starts the built server and calls it, for the scripts in test/ and slow/.

It takes the program's path from PROGRAM and its port from PORT, which `stet test --scripts` sets.
"""
import contextlib
import datetime
import http.client
import json
import os
import re
import subprocess
import threading
import time

TOKEN, SCRIPT_TOKEN = "an-engineer-0123456789", "a-script-0123456789"
local = threading.local()


@contextlib.contextmanager
def running_server(data="data"):
    """Runs the server on the folder `data` for a `with` block, and then kills it."""
    settings = {
        "ENGINEER_TOKENS": f"ann:{TOKEN}",
        "SCRIPT_TOKENS": f"cron:{SCRIPT_TOKEN}",
        "DATA": data,
        "STET_MEMORY": "2G",  # README.md says that this is enough for the largest campaign.
    }
    with open(f"{data}.log", "a") as log:
        server = subprocess.Popen(
            [os.environ["PROGRAM"]], env=os.environ | settings, stdout=subprocess.PIPE, stderr=log
        )
    try:
        assert server.stdout.readline(), "the server didn't start"
        forget_connection()
        yield server
    finally:
        server.kill()
        server.wait()


def forget_connection():
    vars(local).pop("connection", None)


def call(status, method, path, body=None, token=TOKEN):
    """Checks the reply's status and returns its body. Each thread keeps one connection open."""
    if not hasattr(local, "connection"):
        local.connection = http.client.HTTPConnection("127.0.0.1", os.environ["PORT"], timeout=60)
    headers = {"authorization": f"Bearer {token}", "content-type": "application/json"}
    local.connection.request(method, path, json.dumps(body).encode() if body else None, headers)
    reply = local.connection.getresponse()
    text = reply.read().decode("utf-8-sig")
    assert reply.status == status, (method, path, reply.status, text[:300])
    return json.loads(text) if "json" in reply.getheader("content-type", "") else text


def timed(status, method, path, body=None, token=TOKEN):
    """Makes a call, and prints how long it took."""
    forget_connection()  # It may have been idle for too long.
    began = time.monotonic()
    reply = call(status, method, path, body, token)
    short_path = re.sub(r"[\w-]{64}", "…", path)  # The longest names would fill the line.
    print(f"{time.monotonic() - began:6.2f} s  {method} {short_path}")
    return reply


def day(offset):
    """The date that's this many days after today, in UTC."""
    return str(datetime.datetime.now(datetime.timezone.utc).date() + datetime.timedelta(offset))
