#!/usr/bin/env python3
"""Takes the built server to the limits that a simulated one lacks: memory, and a second address."""
import contextlib
import functools
import http.client
import json
import os
import random
import string
import subprocess

PORT = int(os.environ["PORT"])
PLAN = json.dumps({
    "name": "p",
    "bus": {"budget_ps": 0, "tier_limit": 0, "cable_ps_per_m": 1},
    "parts": [{"name": "x", "parent": "root", "cable_mm": 1}],
})


def connect(**options):
    return contextlib.closing(http.client.HTTPConnection("127.0.0.1", PORT, timeout=50, **options))


@contextlib.contextmanager
def running(**settings):
    """Starts the server, and gives one connection to it, so that calls don't use up the ports."""
    env = {**os.environ, **settings}
    server = subprocess.Popen([os.environ["PROGRAM"]], env=env, stdout=subprocess.PIPE)
    try:
        assert server.stdout.readline().startswith(b"ready")
        with connect() as client:
            yield client
    finally:
        server.terminate()
        server.wait(timeout=20)


def call(client, method, path, body=None, headers={}):
    """Returns the status, the address of any redirect, and the text."""
    client.request(method, path, body, headers)
    reply = client.getresponse()
    return reply.status, reply.getheader("location"), reply.read().decode()


def upload(client, file):
    head = '--edge\r\nContent-Disposition: form-data; name="plan"; filename="plan.json"\r\n\r\n'
    headers = {"Content-Type": "multipart/form-data; boundary=edge"}
    return call(client, "POST", "/plans", f"{head}{file}\r\n--edge--\r\n".encode(), headers)


def desk(number, more_models=""):
    """README.md's plan, with no blanks."""
    return (
        f'{{"name":"p{number}","bus":{{"budget_ps":70000,"tier_limit":2,"cable_ps_per_m":5200}},'
        f'"hub_models":[{{"name":"H4","ports":4,"delay_ps":20000}}{more_models}],"parts":['
        '{"name":"desk","hub_model":"H4","parent":"root","cable_mm":1000,"min_cable_mm":1000},'
        '{"name":"camera","parent":"desk","port":2,"cable_mm":9001}]}'
    )


@functools.cache
def unused_models(name_start, count):
    return "".join(f',{{"name":"{name_start}{i:04}","ports":1,"delay_ps":0}}' for i in range(count))


def padded_plan(number):
    return desk(number).ljust(990_000)


def escaped_plan(number):
    return desk(number, unused_models(r"\u0061" * 60, 2400))


@functools.cache
def drawn_filler(seed):
    """Hub models and blanks that repeat a drawn pattern, which may be short or very long."""
    rng = random.Random(seed)
    size = rng.choice([5_000, 200_000, 990_000, 990_000])
    letters = rng.choices(["a", "é", r"\\", r"\u0061", r"\u00e9"], k=rng.randint(1, 30))
    count = rng.choice([0, size // 1_000, size // 250])
    models = unused_models("".join(letters), count)
    pattern = "".join(rng.choices(" \t\r\n", k=rng.choice([1, 2, 30, 1_000, 20_000])))
    room = size - len(models.encode())
    return models, (pattern * (room // len(pattern) + 1))[:room]


def drawn_repetitive_plan(number):
    """The pattern changes every 50 files."""
    models, blanks = drawn_filler(number // 50)
    return desk(number, models).replace('"parts"', f'{blanks}"parts"')


def random_plan(number):
    """The other extreme, whose row is as large as any."""
    return desk(number, random_models())


@functools.cache
def random_models():
    rng = random.Random(1)
    letters = string.ascii_letters + string.digits + "!#$%&()*+,-./:;<=>?@[]^_{|}~"
    names = ("".join(rng.choices(letters, k=64)) for _ in range(10_000))
    return "".join(f',{{"name":"{name}","ports":1,"delay_ps":0}}' for name in names)


@functools.cache
def plan_with_most_parts(number):
    devices = [
        {"name": f"sensor-{i}-of-rack-{number}", "parent": "hub", "port": i, "cable_mm": i}
        for i in range(1, 2000)
    ]
    return json.dumps({
        "name": f"p{number}",
        "bus": {"budget_ps": 0, "tier_limit": 0, "cable_ps_per_m": 5200},
        "hub_models": [{"name": "H", "ports": 2000, "delay_ps": 20000}],
        "parts": [{"name": "hub", "hub_model": "H", "parent": "root", "cable_mm": 1}, *devices],
    }, indent=4)


def check_data_outgrows_memory(file_of, count, memory, less_memory):
    """Stores more than fits in memory, and reads it back after a restart with less."""
    data = file_of.__name__
    reports = []
    with running(DATA=data, STET_MEMORY=memory) as client:
        small = upload(client, PLAN)[1]
        for number in range(count):
            status, report, _ = upload(client, file_of(number))
            assert status == 303, f"{status} after {number} files"
            assert call(client, "GET", small)[0] == 200, f"no report after {number} files"
            reports.append(report)
        assert call(client, "GET", reports[0])[0] == 200

    with running(DATA=data, STET_MEMORY=less_memory) as client:
        for number, report in enumerate(reports):
            assert call(client, "GET", f"{report}/plan.json")[2] == file_of(number), report
            assert f"<h1>p{number}, revision 1</h1>" in call(client, "GET", report)[2], report
        newest = call(client, "GET", "/")[2].split("<tr><td>")[1]
        assert f">p{count - 1}, revision 1<" in newest, newest
        assert upload(client, PLAN)[0] == 303


def check_limit_is_per_address():
    with running(DATA="busy") as client:
        assert [upload(client, "no plan")[0] for _ in range(1001)] == [422] * 1000 + [429]
        with connect(source_address=("127.0.0.2", 0)) as other:
            assert upload(other, PLAN)[0] == 303


check_data_outgrows_memory(plan_with_most_parts, 250, memory="64M", less_memory="48M")
check_data_outgrows_memory(padded_plan, 900, memory="128M", less_memory="96M")
check_data_outgrows_memory(escaped_plan, 900, memory="128M", less_memory="96M")
check_data_outgrows_memory(drawn_repetitive_plan, 900, memory="64M", less_memory="48M")
check_data_outgrows_memory(random_plan, 300, memory="128M", less_memory="96M")
check_limit_is_per_address()
