#!/usr/bin/env python3
"""Runs the built server, in little memory, on the data of a release that didn't pack its files.

The build of commit 833a83d wrote data/padded-store.tar.xz. It has one plan, whose 600 revisions are
`padded_plan(0)` to `padded_plan(599)`.
"""
import pathlib
import re
import tarfile

from helpers import call, padded_plan, random_plan, running, upload

with tarfile.open(pathlib.Path(__file__).parent / "data/padded-store.tar.xz") as archive:
    archive.extractall(filter="data")

with running(DATA="data", STET_MEMORY="128M") as client:
    revisions = re.search(r"/plans/[^/]+/revisions", call(client, "GET", "/")[2])[0]

    # These make the store merge its new rows with the old ones.
    for number in range(200):
        status = upload(client, random_plan(number))[0]
        assert status == 303, f"{status} after {number} files"

    for number in range(600):
        file = call(client, "GET", f"{revisions}/{number + 1}/plan.json")[2]
        assert file == padded_plan(number), number
