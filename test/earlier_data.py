#!/usr/bin/env python3
"""Runs the built server, in little memory, on the data of a release that didn't pack its files.

The build of commit 833a83d wrote data/padded-store.tar.xz. It has one plan, whose 600 revisions are
`padded_plan(0)` to `padded_plan(599)`.
"""
import os
import pathlib
import re
import subprocess
import tarfile
import time

from helpers import call, get, padded_plan, random_plan, running, store, upload


def earlier_data(folder):
    with tarfile.open(pathlib.Path(__file__).parent / "data/padded-store.tar.xz") as archive:
        archive.extractall(folder, filter="data")
    return {"DATA": f"{folder}/data", "STET_MEMORY": "128M"}


def revisions_address(client):
    return re.search(r"/plans/[^/]+/revisions", get(client, "/"))[0]


def unreadable_files(client, revisions):
    """Returns the status of each file that doesn't come back as it was sent."""
    replies = (call(client, "GET", f"{revisions}/{n + 1}/plan.json") for n in range(600))
    return [status for n, (status, _, file) in enumerate(replies) if file != padded_plan(n)]


def kill_while_packing(settings):
    env = {**os.environ, **settings}
    with subprocess.Popen([os.environ["PROGRAM"]], env=env, stderr=subprocess.PIPE) as server:
        try:
            next(line for line in server.stderr if b"packing" in line or b"listening" in line)
            time.sleep(0.3)
        finally:
            server.kill()


def check_old_files_fit():
    settings = earlier_data("whole")
    kill_while_packing(settings)
    with running(**settings) as client:
        revisions = revisions_address(client)
        # These make the store merge its new rows with the old ones.
        for number in range(200):
            status = upload(client, random_plan(number))[0]
            assert status == 303, f"{status} after {number} files"
        assert unreadable_files(client, revisions) == []


def check_old_revision_is_mended():
    with running(**earlier_data("mended")) as client:
        assert call(client, "GET", "/healthz")[0] == 200
        revisions = revisions_address(client)
        report = get(client, f"{revisions}/600")
        assert "<h1>p599, revision 600</h1>" in report
        assert 'camera<td class="number">72,006 ps' in report
        assert '9,001 mm<td class="number">8,615 mm' in get(client, f"{revisions}/600/mend")

        mended = get(client, f"{revisions}/600/mended.json")
        assert store(client, mended, revisions) == f"{revisions}/601"
        assert "Accepted" in get(client, f"{revisions}/601")


def damage_one_file(settings):
    """Overwrites a few bytes of one revision's file, which happens to be revision 39's.

    The store's largest table has the files, in about 4 KB each. Most places in it would do, but
    not its very start or end, where damage keeps the store from opening at all.
    """
    tables = pathlib.Path(settings["DATA"], "store").glob("*.table")
    with max(tables, key=os.path.getsize).open("r+b") as table:
        table.seek(100_000)
        table.write(b"damage")


def check_damage_costs_one_file():
    settings = earlier_data("damaged")
    damage_one_file(settings)
    with running(**settings) as client:
        assert unreadable_files(client, revisions_address(client)) == [500]


check_old_files_fit()
check_old_revision_is_mended()
check_damage_costs_one_file()
