#!/usr/bin/env python3
"""Sends the largest plans that the limits allow through every route of the built server."""
import csv
import io
import json
import os
import subprocess
import time
import urllib.error
import urllib.request

URL = os.environ["URL"]
MAX_PARTS = 2000
MAX_BODY = 1_000_000
opener = urllib.request.build_opener(urllib.request.ProxyHandler({}))


def call(url, body=None, headers={}):
    """Returns the status, the address after any redirect, and the text."""
    started = time.monotonic()
    try:
        reply = opener.open(urllib.request.Request(url, body, headers), timeout=50)
    except urllib.error.HTTPError as error:
        reply = error
    text = reply.read().decode("utf-8-sig")
    print(f"{reply.status} {len(text):>9} characters {time.monotonic() - started:.2f} s {url}")
    return reply.status, reply.url, text


def upload(url, file):
    head = '--edge\r\nContent-Disposition: form-data; name="plan"; filename="plan.json"\r\n\r\n'
    body = f"{head}{file}\r\n--edge--\r\n".encode()
    return call(url, body, {"Content-Type": "multipart/form-data; boundary=edge"})


def name(number):
    """The longest names, which are slow to tell apart and grow fivefold in HTML."""
    return str(number).rjust(64, "&")


def broom(hubs, models):
    """A chain of hubs with all of the devices on its last, and every delay at its limit."""
    parts = []
    for i in range(MAX_PARTS):
        part = {"name": name(i), "parent": name(min(i, hubs) - 1) if i else "root"}
        part["cable_mm"] = 10**9
        if i < hubs:
            part["hub_model"] = name(models - 1)
        else:
            part["port"] = i
        parts.append(part)
    return json.dumps({
        "name": name(0),
        "bus": {"budget_ps": 0, "tier_limit": 0, "cable_ps_per_m": 10**6},
        "hub_models": [
            {"name": name(i), "ports": MAX_PARTS, "delay_ps": 10**12} for i in range(models)
        ],
        "parts": parts[::-1],
    })


def check(url, hubs, models):
    file = broom(hubs, models).ljust(MAX_BODY - 200)
    status, report, page = upload(url, file)
    leaves = max(MAX_PARTS - hubs, 1)
    assert status == 200, page
    assert f"over the budget: {leaves}<" in page and f"too deep: {leaves}<" in page
    assert call(f"{report}/plan.json")[2] == file

    rows = list(csv.DictReader(io.StringIO(call(f"{report}/violations.csv")[2])))
    assert [row["violation"] for row in rows] == ["over_budget"] * leaves + ["too_deep"] * leaves
    assert len({row["leaf"] for row in rows}) == leaves
    cables = min(hubs + 1, MAX_PARTS)
    assert {row["delay_ps"] for row in rows} == {str((hubs + cables) * 10**12)}
    return report.rsplit("/revisions/")[0]


server = subprocess.Popen([os.environ["PROGRAM"]], stdout=subprocess.PIPE)
try:
    assert server.stdout.readline().startswith(b"ready")
    plan = check(f"{URL}/plans", hubs=16, models=1)  # The largest page.
    check(f"{plan}/revisions", hubs=1000, models=1)  # The most hops over all paths.
    check(f"{plan}/revisions", hubs=MAX_PARTS, models=3_500)  # The longest path, and most models.
    assert call(plan)[2].count(", revision ") == 3
    assert call(URL)[2].count(", revision 3") == 1
finally:
    server.terminate()
    server.wait(timeout=20)
