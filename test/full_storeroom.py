#!/usr/bin/env python3
"""Fills the built server as a large storeroom would, restarts it, and checks its answers.

It prints how long each answer took. For another size, set OBJECTS.
"""
import contextlib
import json
import os
import subprocess
import time
import urllib.error
import urllib.request
import uuid
from concurrent.futures import ThreadPoolExecutor

OBJECTS = int(os.environ.get("OBJECTS", 3000))
RULERS = 300
CHRONOLOGIES = 8
CHANGES = 1000
LONGEST_PASTE = 1000
LONGEST_QUERY = 32_000
URL = os.environ["URL"]
ADMIN = {"ADMIN_EMAIL": "admin@example.com", "ADMIN_PASSWORD": "a-long-test-password"}

opener = urllib.request.build_opener(
    urllib.request.ProxyHandler({}), urllib.request.HTTPCookieProcessor()
)


@contextlib.contextmanager
def server(settings):
    with open("server.log", "a") as log:
        process = subprocess.Popen(
            [os.environ["PROGRAM"]], env={**os.environ, **settings}, stdout=log, stderr=log
        )
    try:
        wait_until_healthy()
        yield
    finally:
        process.terminate()
        process.wait()


def wait_until_healthy():
    for _ in range(600):
        with contextlib.suppress(urllib.error.URLError):
            return opener.open(f"{URL}/healthz").close()
        time.sleep(0.1)
    raise SystemExit("The server didn't start.")


def call(export, **arguments):
    headers = {"Content-Type": "application/json", "Idempotency-Key": str(uuid.uuid4())}
    request = urllib.request.Request(f"{URL}/_calls/{export}", json.dumps(arguments).encode(), headers)
    try:
        return json.load(opener.open(request))
    except urllib.error.HTTPError as error:
        raise SystemExit(f"{export} got {error.code}: {error.read().decode()}")


def timed(export, **arguments):
    began = time.monotonic()
    result = call(export, **arguments)
    print(f"{export}: {(time.monotonic() - began) * 1000:.0f} ms")
    return result


def add_chronology(name, lines):
    chronology = call("chronologies/add", source={"name": name}, copy_of=None)
    text = "\n".join(lines)
    plan = call("pasting/preview", id=chronology, text=text)
    call("pasting/save", id=chronology, text=text, seen=plan)
    return chronology


def add_object(number):
    date = {"ruler": f"King {number % RULERS}", "year": number % 11 + 1}
    record = {"number": f"SR {number}", "title": "Limestone stela", "date": date, "note": "Worn. " * 40}
    return call("objects/add", typed=record)


def fill():
    # Each reign is ten years long, and each chronology starts a year later than the one before.
    for shift in range(CHRONOLOGIES):
        reigns = [f"King {n}, {3100 - 10 * n - shift}, 10" for n in range(RULERS)]
        add_chronology(f"Scholar {shift}", reigns)
    with ThreadPoolExecutor(8) as pool:
        return list(pool.map(add_object, range(OBJECTS)))


def check(ids):
    assert timed("catalog/page", query={})["found"]["total"] == OBJECTS
    flagged = timed("catalog/page", query={"search": "stela", "filter": "warning:beyond"})
    assert flagged["found"]["total"] == OBJECTS // 11
    every_ruler = ",".join(f"date:King {n}" for n in range(RULERS))
    assert timed("catalog/page", query={"filter": every_ruler})["found"]["total"] == OBJECTS
    longest_filter = ",".join(f"date:{n}" for n in range(LONGEST_QUERY))[:LONGEST_QUERY]
    assert timed("catalog/page", query={"filter": longest_filter})["found"]["total"] == 0
    assert timed("comparisons/suggest", typed="sr 17")[0]["number"] == "SR 17"
    assert timed("comparisons/suggest", typed="sr١٧")[0]["number"] == "SR 17"
    assert timed("catalog/page", query={"search": "SR17"})["found"]["total"] == 1
    assert timed("comparisons/disputes", id=ids[0])["total"] == 0
    assert len(timed("timeline/of", dynasty="")["rows"]) == RULERS
    began = time.monotonic()
    assert len(opener.open(f"{URL}/catalog.csv").readlines()) == OBJECTS + 1
    print(f"catalog.csv: {(time.monotonic() - began) * 1000:.0f} ms")

    # This is the longest paste that's allowed, in both lines and bytes.
    longest = add_chronology("Longest", [f"{n:045},1,1" for n in range(LONGEST_PASTE)])
    assert len(timed("reigns/list", id=longest)) == LONGEST_PASTE
    check_history(add_chronology("Much edited", ["King 0, 3100, 10"]))


def check_history(chronology):
    for n in range(CHANGES):
        text = f"King 0, {3101 + n}, 10"
        plan = call("pasting/preview", id=chronology, text=text)
        call("pasting/save", id=chronology, text=text, seen=plan)
    lines = timed("chronologies/get", id=chronology)["history"]
    while earlier := call("chronologies/history_before", id=chronology, line_id=lines[-1]["id"]):
        lines += earlier
    assert len(lines) == len({line["id"] for line in lines}) == CHANGES + 2
    assert lines[-1]["summary"] == "Entered the chronology"


with server({}):
    pass  # It has to start with no settings and no data.
with server(ADMIN):
    call("account/sign_in", email=ADMIN["ADMIN_EMAIL"], password=ADMIN["ADMIN_PASSWORD"])
    object_ids = fill()
with server({}):
    check(object_ids)
