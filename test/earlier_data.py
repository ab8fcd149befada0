#!/usr/bin/env python3
"""Runs the built server on data from the release whose types are in saved/0002.

It has a campaign "odd", from fe80::/10 to ff02::/16 with a valid lifetime of 82 years, all of which
would now be refused. That starts in 2900, and its subnet 2a at "oslo" was fetched by r1 and r2.
"""
import datetime
import http.client
import json
import os
import pathlib
import subprocess

TOKEN, SCRIPT_TOKEN = "an-engineer-0123456789", "a-script-0123456789"


def call(status, method, path, body=None, token=TOKEN):
    connection = http.client.HTTPConnection("127.0.0.1", os.environ["PORT"], timeout=60)
    headers = {"authorization": f"Bearer {token}", "content-type": "application/json"}
    connection.request(method, path, json.dumps(body).encode() if body else None, headers)
    reply = connection.getresponse()
    text = reply.read()
    assert reply.status == status, (method, path, reply.status, text)
    return json.loads(text) if text else None


subprocess.run(["tar", "-xzf", pathlib.Path(__file__).with_suffix(".tar.gz")], check=True)
tokens = {"ENGINEER_TOKENS": f"ann:{TOKEN}", "SCRIPT_TOKENS": f"cron:{SCRIPT_TOKEN}"}
server = subprocess.Popen([os.environ["PROGRAM"]], env=os.environ | tokens, stdout=subprocess.PIPE)
try:
    assert server.stdout.readline(), "the server didn't start"
    full = {"preferred": 604_800, "valid": 2_592_000_000}
    assert call(200, "GET", "/campaigns")["campaigns"][0]["lifetimes"] == full
    call(200, "PATCH", "/campaigns/odd", {"start_date": "2901-01-01"})
    call(201, "POST", "/campaigns/odd/sites", {"name": "bergen", "cutover_date": "2999-01-01"})

    today = datetime.datetime.now(datetime.timezone.utc).date()
    call(200, "PATCH", "/campaigns/odd", {"start_date": str(today)})
    assert call(200, "POST", "/routers/r1/fetch")["subnets"][0]["advertise"] == {
        "old_prefix": {"prefix": "fe80:0:0:2a::/64", "lifetimes": full},
        "new_prefix": {"prefix": "ff02:0:0:2a::/64", "lifetimes": full},
    }

    # Fetches from before last answers were kept don't count.
    call(200, "POST", "/routers/r2/fetch", token=SCRIPT_TOKEN)
    waiting_for = call(200, "GET", "/campaigns/odd/subnets/2a")["waiting_for"]
    assert waiting_for == [{"router": "r1", "state": "missing"}], waiting_for

    call(200, "PATCH", "/campaigns/odd/subnets/2a", {"routers": ["r2"]})
    assert call(200, "POST", "/routers/r1/fetch")["subnets"] == []
    call(404, "POST", "/routers/r3/fetch")
finally:
    server.kill()
    server.wait()
