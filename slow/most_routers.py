#!/usr/bin/env python3
"""Runs a campaign whose 65,536 subnets are at one site, with 8 routers each, through the server.

It takes a few minutes, so the gate leaves it out. After `stet build`:

    PROGRAM=tmp/main PORT=8090 slow/most_routers.py
"""
import csv
import hashlib
import io
import json
import os
import pathlib
import socket
import sys
import tempfile

sys.path.append(str(pathlib.Path(__file__).resolve().parent.parent / "test"))
from harness import SCRIPT_TOKEN, TOKEN, day, running_server, timed

SUBNETS, CONNECTIONS = range(65_536), 64
NAME = "n" * 64
PATH = f"/campaigns/{NAME}"


def routers(subnet, generation):
    """The names are as long as they can be, and their order has nothing to do with the subnets'."""
    return [hashlib.sha256(f"{subnet} {generation} {i}".encode()).hexdigest() for i in range(8)]


def send_all(status, method, requests, token=TOKEN):
    """Sends each (path, body) on a bare socket, which is several times as fast as http.client."""
    address = ("127.0.0.1", int(os.environ["PORT"]))
    files = [socket.create_connection(address, 60).makefile("rwb") for _ in range(CONNECTIONS)]
    for first in range(0, len(requests), CONNECTIONS):
        batch = list(zip(files, requests[first : first + CONNECTIONS]))
        for file, (path, body) in batch:
            text = json.dumps(body) if body else ""
            file.write(
                f"{method} {path} HTTP/1.1\r\nhost: localhost\r\nauthorization: Bearer {token}\r\n"
                f"content-type: application/json\r\ncontent-length: {len(text)}\r\n\r\n{text}".encode()
            )
            file.flush()
        for file, (path, _) in batch:
            line, *headers = iter(file.readline, b"\r\n")
            size = next(int(it[15:]) for it in headers if it.startswith(b"content-length:"))
            reply = file.read(size)
            assert int(line.split()[1]) == status, (path, line, reply)


def fetch_all(generation):
    names = [name for subnet in SUBNETS for name in routers(subnet, generation)]
    send_all(200, "POST", [(f"/routers/{name}/fetch", None) for name in names], SCRIPT_TOKEN)


def give_new_routers(generation):
    edits = [(f"{PATH}/subnets/{n:x}", {"routers": routers(n, generation)}) for n in SUBNETS]
    send_all(200, "PATCH", edits)


def fill():
    prefixes = {"old_prefix": "2001:db8:a::/48", "new_prefix": "2001:db8:b::/48"}
    timed(201, "POST", "/campaigns", {"name": NAME, "start_date": day(-5), **prefixes})

    # The old prefix's lifetimes are already 0, so the campaign can be deleted once it's retired.
    timed(201, "POST", f"{PATH}/sites", {"name": NAME, "cutover_date": day(2)})
    subnets = [{"id": f"{n:x}", "site": NAME, "routers": routers(n, 0)} for n in SUBNETS]
    send_all(201, "POST", [(f"{PATH}/subnets", subnet) for subnet in subnets])
    fetch_all(0)
    for status in ["live", "retired"]:
        send_all(200, "PUT", [(f"{PATH}/subnets/{n:x}/status", {"status": status}) for n in SUBNETS])


def check_pages(query, generation):
    names = sorted(name for subnet in SUBNETS for name in routers(subnet, generation))
    cursor = ""
    for first in [0, 1_000]:
        page = timed(200, "GET", f"{PATH}/routers?{query}&limit=1000&from={cursor}")
        assert [router["name"] for router in page["routers"]] == names[first : first + 1_000]
        cursor = page["next"]


def check_ready():
    assert len(timed(200, "GET", f"{PATH}/sites?ready=true")["sites"]) == 1
    assert timed(200, "GET", f"{PATH}/sites/{NAME}")["ready"]
    assert timed(200, "PATCH", f"{PATH}/sites/{NAME}", {"cutover_date": day(3)})["ready"]
    assert timed(200, "GET", f"{PATH}/routers?state=overdue") == {"routers": [], "next": None}
    check_pages(f"site={NAME}", 0)


def check_two_sets_dropped():
    assert len(timed(200, "GET", f"{PATH}/sites?ready=false")["sites"]) == 1
    assert len(timed(200, "GET", f"{PATH}/subnets?limit=1000")["subnets"]) == 1_000
    check_pages("state=missing", 2)

    rows = csv.DictReader(io.StringIO(timed(200, "GET", f"{PATH}/plan.csv")))
    for subnet, row in zip(SUBNETS, rows, strict=True):
        cells = [f"{name}:dropped" for name in routers(subnet, 0) + routers(subnet, 1)]
        cells += [f"{name}:missing" for name in routers(subnet, 2)]
        assert row["waiting_for"] == " ".join(sorted(cells)), row


def check_replacement():
    old, new, ids = "o" * 64, "n" * 64, SUBNETS[::16]
    edits = [(f"{PATH}/subnets/{n:x}", {"routers": routers(n, 2)[:7] + [old]}) for n in ids]
    send_all(200, "PATCH", edits)
    send_all(200, "POST", [(f"/routers/{old}/fetch", None)], SCRIPT_TOKEN)
    reply = timed(200, "POST", f"/routers/{old}/replace", {"with": new})
    assert reply == {"name": new, "subnets": 4_096}


with tempfile.TemporaryDirectory() as folder, running_server(f"{folder}/data"):
    fill()
    check_ready()
    give_new_routers(1)
    fetch_all(1)
    give_new_routers(2)
    check_two_sets_dropped()
    check_replacement()
    timed(204, "DELETE", f"/routers/{routers(0, 0)[0]}")
    timed(204, "DELETE", PATH)
