"""What the scripts share: a way to run and call the built server, and plans to send it."""
import contextlib
import functools
import http.client
import json
import os
import random
import string
import subprocess

PORT = int(os.environ["PORT"])

# For a check that only needs some plan to be stored, and wants its report to take no memory.
SMALLEST_PLAN = json.dumps({
    "name": "p",
    "bus": {"budget_ps": 0, "tier_limit": 0, "cable_ps_per_m": 1},
    "parts": [{"name": "x", "parent": "root", "cable_mm": 1}],
})


def connect(**options):
    return contextlib.closing(http.client.HTTPConnection("127.0.0.1", PORT, timeout=50, **options))


@contextlib.contextmanager
def running(**settings):
    """Starts the server, and gives one connection to it, so that calls don't use up the ports."""
    env = {**os.environ, **settings}
    server = subprocess.Popen([os.environ["PROGRAM"]], env=env, stdout=subprocess.PIPE)
    try:
        assert server.stdout.readline().startswith(b"ready")
        with connect() as client:
            yield client
    finally:
        server.terminate()
        server.wait(timeout=20)


def call(client, method, path, body=None, headers={}):
    """Returns the status, the address of any redirect, and the text."""
    client.request(method, path, body, headers)
    reply = client.getresponse()
    return reply.status, reply.getheader("location"), reply.read().decode()


def get(client, path):
    """Returns the text at an address that has to be there."""
    status, _, text = call(client, "GET", path)
    assert status == 200, f"{status} from {path}"
    return text


def upload(client, file, path="/plans"):
    head = '--edge\r\nContent-Disposition: form-data; name="plan"; filename="plan.json"\r\n\r\n'
    headers = {"Content-Type": "multipart/form-data; boundary=edge"}
    return call(client, "POST", path, f"{head}{file}\r\n--edge--\r\n".encode(), headers)


def store(client, file, path="/plans"):
    """Uploads a file that has to be stored, and returns its report's address."""
    status, report, page = upload(client, file, path)
    assert status == 303, f"{status}: {page}"
    return report


def desk(number, more_models=""):
    """A camera on a hub whose own cable can't be shortened, in a file with no blanks.

    The files in data/padded-store.tar.xz were made from this text, so it can't change.
    """
    return (
        f'{{"name":"p{number}","bus":{{"budget_ps":70000,"tier_limit":2,"cable_ps_per_m":5200}},'
        f'"hub_models":[{{"name":"H4","ports":4,"delay_ps":20000}}{more_models}],"parts":['
        '{"name":"desk","hub_model":"H4","parent":"root","cable_mm":1000,"min_cable_mm":1000},'
        '{"name":"camera","parent":"desk","port":2,"cable_mm":9001}]}'
    )


@functools.cache
def unused_models(name_start, count):
    return "".join(f',{{"name":"{name_start}{i:04}","ports":1,"delay_ps":0}}' for i in range(count))


def padded_plan(number):
    return desk(number).ljust(990_000)


def escaped_plan(number):
    return desk(number, unused_models(r"\u0061" * 60, 2400))


@functools.cache
def drawn_filler(seed):
    """Hub models and blanks that repeat a drawn pattern, which may be short or very long."""
    rng = random.Random(seed)
    size = rng.choice([5_000, 200_000, 990_000, 990_000])
    letters = rng.choices(["a", "é", r"\\", r"\u0061", r"\u00e9"], k=rng.randint(1, 30))
    count = rng.choice([0, size // 1_000, size // 250])
    models = unused_models("".join(letters), count)
    pattern = "".join(rng.choices(" \t\r\n", k=rng.choice([1, 2, 30, 1_000, 20_000])))
    room = size - len(models.encode())
    return models, (pattern * (room // len(pattern) + 1))[:room]


def drawn_repetitive_plan(number):
    """The pattern changes every 50 files."""
    models, blanks = drawn_filler(number // 50)
    return desk(number, models).replace('"parts"', f'{blanks}"parts"')


def random_plan(number):
    """The other extreme, whose row is as large as any."""
    return desk(number, random_models())


@functools.cache
def random_models():
    rng = random.Random(1)
    letters = string.ascii_letters + string.digits + "!#$%&()*+,-./:;<=>?@[]^_{|}~"
    names = ("".join(rng.choices(letters, k=64)) for _ in range(10_000))
    return "".join(f',{{"name":"{name}","ports":1,"delay_ps":0}}' for name in names)


@functools.cache
def plan_with_most_parts(number):
    devices = [
        {"name": f"sensor-{i}-of-rack-{number}", "parent": "hub", "port": i, "cable_mm": i}
        for i in range(1, 2000)
    ]
    return json.dumps({
        "name": f"p{number}",
        "bus": {"budget_ps": 0, "tier_limit": 0, "cable_ps_per_m": 5200},
        "hub_models": [{"name": "H", "ports": 2000, "delay_ps": 20000}],
        "parts": [{"name": "hub", "hub_model": "H", "parent": "root", "cable_mm": 1}, *devices],
    }, indent=4)
