#!/usr/bin/env python3
"""Sends the largest plans that the limits allow through every route of the built server."""
import csv
import io
import json
import random
import time

from helpers import call, get, running, store

MAX_PARTS = 2000
MAX_FILE = 1_000_000


def name(number):
    """The longest names, which are slow to tell apart and grow fivefold in HTML."""
    return str(number).rjust(64, "&")


def broom(hubs, models):
    """A chain of hubs with all of the devices on its last, and every delay at its limit."""
    parts = []
    for i in range(MAX_PARTS):
        part = {"name": name(i), "parent": name(min(i, hubs) - 1) if i else "root"}
        part["cable_mm"] = 10**9
        if i < hubs:
            part["hub_model"] = name(models - 1)
        else:
            part["port"] = i
        parts.append(part)
    return json.dumps({
        "name": name(0),
        "bus": {"budget_ps": 0, "tier_limit": 0, "cable_ps_per_m": 10**6},
        "hub_models": [
            {"name": name(i), "ports": MAX_PARTS, "delay_ps": 10**12} for i in range(models)
        ],
        "parts": parts[::-1],
    })


def check(client, path, hubs, models):
    file = broom(hubs, models).ljust(MAX_FILE)
    report = store(client, file, path)
    page = get(client, report)
    leaves = max(MAX_PARTS - hubs, 1)
    assert f"over the budget: {leaves}<" in page and f"too deep: {leaves}<" in page
    assert get(client, f"{report}/plan.json") == file

    sheet = get(client, f"{report}/violations.csv").removeprefix("\ufeff")
    rows = list(csv.DictReader(io.StringIO(sheet)))
    assert [row["violation"] for row in rows] == ["over_budget"] * leaves + ["too_deep"] * leaves
    assert len({row["leaf"] for row in rows}) == leaves
    cables = min(hubs + 1, MAX_PARTS)
    assert {row["delay_ps"] for row in rows} == {str((hubs + cables) * 10**12)}

    assert f"be mended: {leaves}<" in promptly(client, f"{report}/mend", 200)
    promptly(client, f"{report}/mended.json", 409)
    return report.rsplit("/revisions/")[0]


def promptly(client, path, expected_status):
    """A mend has to come within two seconds."""
    started = time.monotonic()
    status, _, text = call(client, "GET", path)
    assert status == expected_status and time.monotonic() - started < 2, path
    return text


def hub_tree(parent_of, length_of, budget, minimum=0, name=name, models=1):
    """The most hubs, which take no time themselves. A millimeter of cable takes a picosecond."""
    return {
        "name": "Hubs",
        "bus": {
            "budget_ps": budget, "tier_limit": MAX_PARTS, "cable_ps_per_m": 1000,
            "min_cable_mm": minimum,
        },
        "hub_models": [{"name": name(i), "ports": MAX_PARTS, "delay_ps": 0} for i in range(models)],
        "parts": [
            {
                "name": name(i), "hub_model": name(0), "cable_mm": length_of(i),
                "parent": name(parent_of(i)) if i else "root", "port": max(i, 1),
            }
            for i in reversed(range(MAX_PARTS))
        ],
    }


def with_step(plan, step):
    return {**plan, "bus": {**plan["bus"], "cable_step_mm": step}}


def compact(plan):
    return json.dumps(plan, separators=(",", ":"))


def check_mend(client, plan):
    """Uploads the mended file as the next revision, and returns the new lengths."""
    report = store(client, compact(plan))
    assert "Rejected" in get(client, report)
    file = promptly(client, f"{report}/mended.json", 200)
    mended = json.loads(file)
    lengths = []
    for was, part in zip(plan["parts"], mended["parts"]):
        if part["cable_mm"] != was["cable_mm"]:
            lengths.append(part["cable_mm"])
            part["cable_mm"] = was["cable_mm"]
    assert mended == plan
    assert f"Cables to shorten: {len(lengths)}<" in promptly(client, f"{report}/mend", 200)
    assert "Accepted" in get(client, store(client, file, report.removesuffix("/1")))
    return lengths


def check_mends(client):
    chain = hub_tree(lambda i: i - 1, lambda _: 1000, budget=1_750_000, minimum=500, name=str)
    assert check_mend(client, chain) == [500] * 500

    # Every cable changes, and the file is too large to indent.
    full = hub_tree(lambda i: i - 1, lambda _: 10**9, budget=0, models=4_615)
    assert len(compact(full)) > MAX_FILE - 2_000
    assert check_mend(client, full) == [0] * MAX_PARTS

    # On one path, the longest cables are the ones to cut.
    lengths = random.Random(1).sample(range(10**9), MAX_PARTS)
    uneven = hub_tree(lambda i: i - 1, lengths.__getitem__, budget=sum(sorted(lengths)[:700]))
    assert check_mend(client, uneven) == [0] * 1300

    # A comb has the most lists to join, and a star the most branches.
    check_mend(client, hub_tree(lambda i: (i - 1) // 2 * 2, lengths.__getitem__, budget=10**10))
    star = hub_tree(lambda _: 0, lambda i: 1000 if i else 1, budget=500)
    assert check_mend(client, star) == [499] * (MAX_PARTS - 1)

    # With a step, the chain's cables can only go down to 600 mm, so more of them change.
    assert check_mend(client, with_step(chain, 300)) == [600] * 625
    assert check_mend(client, with_step(star, 100)) == [400] * (MAX_PARTS - 1)
    assert check_mend(client, with_step(full, 10**9)) == [0] * MAX_PARTS


with running() as client:
    plan = check(client, "/plans", hubs=16, models=1)  # The largest page.
    revisions = f"{plan}/revisions"
    check(client, revisions, hubs=1000, models=1)  # The most hops over all paths.
    check(client, revisions, hubs=MAX_PARTS, models=3_500)  # The longest path, and most models.
    assert get(client, plan).count(", revision ") == 3
    assert get(client, "/").count(", revision 3") == 1
    check_mends(client)
