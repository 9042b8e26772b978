#!/usr/bin/env python3
"""Takes the built server to the limits that a simulated one lacks: memory, and a second address."""
from helpers import (
    SMALLEST_PLAN, call, connect, drawn_repetitive_plan, escaped_plan, get, padded_plan,
    plan_with_most_parts, random_plan, running, store, upload,
)


def check_data_outgrows_memory(file_of, count, memory, less_memory):
    """Stores more than fits in memory, and reads it back after a restart with less."""
    data = file_of.__name__
    reports = []
    with running(DATA=data, STET_MEMORY=memory) as client:
        small = store(client, SMALLEST_PLAN)
        for number in range(count):
            status, report, _ = upload(client, file_of(number))
            assert status == 303, f"{status} after {number} files"
            assert call(client, "GET", small)[0] == 200, f"no report after {number} files"
            reports.append(report)
        get(client, reports[0])

    with running(DATA=data, STET_MEMORY=less_memory) as client:
        for number, report in enumerate(reports):
            assert get(client, f"{report}/plan.json") == file_of(number), report
            assert f"<h1>p{number}, revision 1</h1>" in get(client, report), report
        newest = get(client, "/").split("<tr><td>")[1]
        assert f">p{count - 1}, revision 1<" in newest, newest
        assert upload(client, SMALLEST_PLAN)[0] == 303


def check_limit_is_per_address():
    with running(DATA="busy") as client:
        assert [upload(client, "no plan")[0] for _ in range(1001)] == [422] * 1000 + [429]
        with connect(source_address=("127.0.0.2", 0)) as other:
            assert upload(other, SMALLEST_PLAN)[0] == 303


check_data_outgrows_memory(plan_with_most_parts, 250, memory="64M", less_memory="48M")
check_data_outgrows_memory(padded_plan, 900, memory="128M", less_memory="96M")
check_data_outgrows_memory(escaped_plan, 900, memory="128M", less_memory="96M")
check_data_outgrows_memory(drawn_repetitive_plan, 900, memory="64M", less_memory="48M")
check_data_outgrows_memory(random_plan, 300, memory="128M", less_memory="96M")
check_limit_is_per_address()
