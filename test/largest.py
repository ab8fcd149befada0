#!/usr/bin/env python3
"""Runs the largest campaign that the quotas allow through each route of the built server."""
import csv
import io
import ipaddress
import multiprocessing
import subprocess
from concurrent.futures import ThreadPoolExecutor

from harness import SCRIPT_TOKEN, call, day, running_server, timed

SITES, SUBNETS, ROUTERS_PER_SUBNET, SUBNETS_PER_ROUTER = 10_000, 65_536, 8, 4_096
OLD, NEW = "2001:db8:a::/48", "2001:db8:c00::/40"


def keep_copy(folder):
    subprocess.run(["cp", "-a", "data", folder], check=True)


def site(number):
    return {"name": f"{number:064}", "cutover_date": day(20)}


def routers(number):
    return [f"r{number // SUBNETS_PER_ROUTER:031}-{i:031}" for i in range(ROUTERS_PER_SUBNET)]


def subnet(number):
    return {"id": f"{number:x}", "site": site(number % SITES)["name"], "routers": routers(number)}


def expected_prefix(provider, number):
    first = int(ipaddress.ip_network(provider).network_address) + (number << 64)
    return str(ipaddress.ip_network((first, 64)))


def post_all(path, bodies):
    with ThreadPoolExecutor(24) as pool:
        list(pool.map(lambda body: call(201, "POST", path, body), bodies))


def fill():
    campaign = {"name": "big", "old_prefix": OLD, "new_prefix": "3fff::/48", "start_date": day(5)}
    call(201, "POST", "/campaigns", campaign)
    with multiprocessing.get_context("fork").Pool(3) as pool:
        for name, make, count in [("sites", site, SITES), ("subnets", subnet, SUBNETS)]:
            parts = [[make(n) for n in range(first, count, 3)] for first in range(3)]
            pool.starmap(post_all, [(f"/campaigns/big/{name}", part) for part in parts])


def check_quotas():
    assert timed(409, "POST", "/campaigns/big/sites", site(SITES))["error"] == "over_quota"
    one_more = {"routers": routers(SUBNETS_PER_ROUTER)}
    assert timed(409, "PATCH", "/campaigns/big/subnets/0", one_more)["error"] == "over_quota"


def check_reads():
    assert len(timed(200, "GET", "/campaigns/big/sites")["sites"]) == SITES
    assert len(timed(200, "GET", "/campaigns/big/subnets?limit=1000")["subnets"]) == 1000
    assert timed(200, "GET", "/campaigns/big/subnets?status=live")["subnets"] == []
    rows = list(csv.DictReader(io.StringIO(timed(200, "GET", "/campaigns/big/plan.csv"))))
    assert len(rows) == SUBNETS
    for number, row in enumerate(rows):
        assert row["old_prefix"] == expected_prefix(OLD, number), row
        assert row["new_prefix"] == expected_prefix(NEW, number), row
        assert row["waiting_for"] == " ".join(f"{name}:missing" for name in routers(number)), row


def check_routers():
    """Follows the routers of subnet 0, which have 4,096 subnets each, once the first has fetched."""
    first, *others = routers(0)
    path = "/campaigns/big/subnets/0"
    refusal = timed(409, "PUT", f"{path}/status", {"status": "live"})
    assert [name for name in routers(0) if name in refusal["message"]] == others
    for name in others:
        call(200, "POST", f"/routers/{name}/fetch", token=SCRIPT_TOKEN)
    assert timed(200, "PUT", f"{path}/status", {"status": "live"})["waiting_for"] == []

    listed = timed(200, "GET", "/campaigns/big/routers?limit=1000")["routers"]
    assert [(it["subnets"]["current"], it["subnets"]["missing"]) for it in listed] == (
        [(SUBNETS_PER_ROUTER, 0)] * 8 + [(0, SUBNETS_PER_ROUTER)] * 120
    )
    assert timed(409, "DELETE", f"/routers/{first}")["error"] == "has_subnets"


def check_replacement():
    """Replaces routers that have 4,096 subnets each, all of which are in their last answers."""
    first, second, third, *others = routers(0)
    new, full = "n" * 64, routers(SUBNETS_PER_ROUTER)[0]
    assert timed(409, "POST", f"/routers/{second}/replace", {"with": full})["error"] == "over_quota"
    for old in [second, third]:  # By the second time, every subnet lists both.
        reply = timed(200, "POST", f"/routers/{old}/replace", {"with": new})
        assert reply == {"name": new, "subnets": SUBNETS_PER_ROUTER}

    answer = timed(200, "POST", f"/routers/{new}/fetch", token=SCRIPT_TOKEN)
    assert len(answer["subnets"]) == SUBNETS_PER_ROUTER
    last = call(200, "GET", f"/campaigns/big/subnets/{SUBNETS_PER_ROUTER - 1:x}")
    assert last["routers"] == [first, new, *others] and last["waiting_for"] == []


with running_server():
    fill()
    check_quotas()

keep_copy("unstarted")
with running_server():
    timed(200, "PATCH", "/campaigns/big", {"new_prefix": NEW, "start_date": day(0)})
    check_reads()

# A started campaign that was fetched can't be deleted, so keep a copy from before the fetch.
keep_copy("unfetched")
with running_server() as server:
    answer = timed(200, "POST", f"/routers/{routers(0)[0]}/fetch", token=SCRIPT_TOKEN)
    assert len(answer["subnets"]) == SUBNETS_PER_ROUTER
    check_routers()
    check_replacement()
    assert timed(409, "DELETE", "/campaigns/big")["error"] == "in_use"
    server.terminate()
    assert server.wait(30) == 0

with running_server("unfetched"):
    timed(204, "DELETE", "/campaigns/big")

with running_server("unstarted"):
    timed(200, "POST", f"/routers/{routers(0)[0]}/fetch", token=SCRIPT_TOKEN)
    timed(204, "DELETE", "/campaigns/big")
    timed(404, "POST", f"/routers/{routers(0)[0]}/fetch")
    timed(204, "DELETE", f"/routers/{routers(0)[0]}")
