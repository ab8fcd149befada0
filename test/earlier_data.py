#!/usr/bin/env python3
"""Runs the built server on data from the release whose types are in saved/0002.

It has a campaign "odd", from fe80::/10 to ff02::/16 with a valid lifetime of 82 years, all of which
would now be refused. That starts in 2900, and its subnet 2a at "oslo" was fetched by r1 and r2.
"""
import pathlib
import subprocess

from harness import SCRIPT_TOKEN, call, day, running_server

subprocess.run(["tar", "-xzf", pathlib.Path(__file__).with_suffix(".tar.gz")], check=True)
with running_server():
    full = {"preferred": 604_800, "valid": 2_592_000_000}
    assert call(200, "GET", "/campaigns")["campaigns"][0]["lifetimes"] == full
    call(200, "PATCH", "/campaigns/odd", {"start_date": "2901-01-01"})
    call(201, "POST", "/campaigns/odd/sites", {"name": "bergen", "cutover_date": "2999-01-01"})

    call(200, "PATCH", "/campaigns/odd", {"start_date": day(0)})
    assert call(200, "POST", "/routers/r1/fetch")["subnets"][0]["advertise"] == {
        "old_prefix": {"prefix": "fe80:0:0:2a::/64", "lifetimes": full},
        "new_prefix": {"prefix": "ff02:0:0:2a::/64", "lifetimes": full},
    }

    # Fetches from before last answers were kept don't count.
    call(200, "POST", "/routers/r2/fetch", token=SCRIPT_TOKEN)
    waiting_for = call(200, "GET", "/campaigns/odd/subnets/2a")["waiting_for"]
    assert waiting_for == [{"router": "r1", "state": "missing"}], waiting_for

    call(200, "PATCH", "/campaigns/odd/subnets/2a", {"routers": ["r2"]})
    assert call(200, "POST", "/routers/r1/fetch")["subnets"] == []
    call(404, "POST", "/routers/r3/fetch")
