#!/usr/bin/env python3
"""Fills the built server as a large storeroom would, restarts it, and checks its answers.

Then it imports the largest registers into another storeroom, and downloads their places.

It prints how long each answer took. For another size, set OBJECTS.
"""
import contextlib
import csv
import io
import json
import os
import pathlib
import subprocess
import time
import urllib.error
import urllib.request
import uuid
from concurrent.futures import ThreadPoolExecutor

OBJECTS = int(os.environ.get("OBJECTS", 3000))
RULERS = 300
CHRONOLOGIES = 8
CHANGES = 1000
LONGEST_PASTE = 1000
LONGEST_QUERY = 32_000
MOST_ROWS = 10_000
MOST_BYTES = 5_000_000
URL = os.environ["URL"]
ADMIN = {"ADMIN_EMAIL": "admin@example.com", "ADMIN_PASSWORD": "a-long-test-password"}

opener = urllib.request.build_opener(
    urllib.request.ProxyHandler({}), urllib.request.HTTPCookieProcessor()
)


@contextlib.contextmanager
def server(settings):
    with open("server.log", "a") as log:
        process = subprocess.Popen(
            [os.environ["PROGRAM"]], env={**os.environ, **settings}, stdout=log, stderr=log
        )
    try:
        wait_until_healthy()
        yield
    finally:
        process.terminate()
        process.wait()


def wait_until_healthy():
    for _ in range(600):
        with contextlib.suppress(urllib.error.URLError):
            return opener.open(f"{URL}/healthz").close()
        time.sleep(0.1)
    raise SystemExit("The server didn't start.")


def call(export, **arguments):
    return post(export, "application/json", json.dumps(arguments).encode())


def post(export, content_type, body):
    headers = {"Content-Type": content_type, "Idempotency-Key": str(uuid.uuid4())}
    request = urllib.request.Request(f"{URL}/_calls/{export}", body, headers)
    try:
        return json.load(opener.open(request))
    except urllib.error.HTTPError as error:
        raise SystemExit(f"{export} got {error.code}: {error.read().decode()}")


def timed(export, **arguments):
    began = time.monotonic()
    result = call(export, **arguments)
    print(f"{export}: {(time.monotonic() - began) * 1000:.0f} ms")
    return result


def add_chronology(name, lines):
    chronology = call("chronologies/add", source={"name": name}, copy_of=None)
    text = "\n".join(lines)
    plan = call("pasting/preview", id=chronology, text=text)
    call("pasting/save", id=chronology, text=text, seen=plan)
    return chronology


def add_object(number):
    date = {"ruler": f"King {number % RULERS}", "year": number % 11 + 1}
    record = {"number": f"SR {number}", "title": "Limestone stela", "date": date, "note": "Worn. " * 40}
    return call("objects/add", typed=record)


def add_chronologies():
    # Each reign is ten years long, and each chronology starts a year later than the one before.
    for shift in range(CHRONOLOGIES):
        reigns = [f"King {n}, {3100 - 10 * n - shift}, 10" for n in range(RULERS)]
        add_chronology(f"Scholar {shift}", reigns)


def fill():
    add_chronologies()
    with ThreadPoolExecutor(8) as pool:
        return list(pool.map(add_object, range(OBJECTS)))


def check(ids):
    assert timed("catalog/page", query={})["found"]["total"] == OBJECTS
    flagged = timed("catalog/page", query={"search": "stela", "filter": "warning:beyond"})
    assert flagged["found"]["total"] == OBJECTS // 11
    every_ruler = ",".join(f"date:King {n}" for n in range(RULERS))
    assert timed("catalog/page", query={"filter": every_ruler})["found"]["total"] == OBJECTS
    longest_filter = ",".join(f"date:{n}" for n in range(LONGEST_QUERY))[:LONGEST_QUERY]
    assert timed("catalog/page", query={"filter": longest_filter})["found"]["total"] == 0
    assert timed("comparisons/suggest", typed="sr 17")[0]["number"] == "SR 17"
    assert timed("comparisons/suggest", typed="sr١٧")[0]["number"] == "SR 17"
    assert timed("catalog/page", query={"search": "SR17"})["found"]["total"] == 1
    assert timed("comparisons/disputes", id=ids[0])["total"] == 0
    assert len(timed("timeline/of", dynasty="")["rows"]) == RULERS
    began = time.monotonic()
    assert len(opener.open(f"{URL}/catalog.csv").readlines()) == OBJECTS + 1
    print(f"catalog.csv: {(time.monotonic() - began) * 1000:.0f} ms")

    # This is the longest paste that's allowed, in both lines and bytes.
    longest = add_chronology("Longest", [f"{n:045},1,1" for n in range(LONGEST_PASTE)])
    assert len(timed("reigns/list", id=longest)) == LONGEST_PASTE
    check_history(add_chronology("Much edited", ["King 0, 3100, 10"]))


def check_history(chronology):
    for n in range(CHANGES):
        text = f"King 0, {3101 + n}, 10"
        plan = call("pasting/preview", id=chronology, text=text)
        call("pasting/save", id=chronology, text=text, seen=plan)
    lines = timed("chronologies/get", id=chronology)["history"]
    while earlier := call("chronologies/history_before", id=chronology, line_id=lines[-1]["id"]):
        lines += earlier
    assert len(lines) == len({line["id"] for line in lines}) == CHANGES + 2
    assert lines[-1]["summary"] == "Entered the chronology"


def send_file(export, file, **arguments):
    boundary = uuid.uuid4().hex
    parts = [('name="arguments"', json.dumps({"file": 1, **arguments})), ('name="file"; filename="a.csv"', file)]
    body = "".join(f"--{boundary}\r\nContent-Disposition: form-data; {head}\r\n\r\n{text}\r\n" for head, text in parts)
    began = time.monotonic()
    result = post(export, f"multipart/form-data; boundary={boundary}", f"{body}--{boundary}--\r\n".encode())
    seconds = time.monotonic() - began
    print(f"{export}, {len(file.encode()):,} bytes: {seconds * 1000:.0f} ms")
    assert seconds < 10
    return result


def import_file(file):
    shown = send_file("importing/preview", file)
    assert shown["lines"][-1]["row_number"] == MOST_ROWS + 1
    return send_file("importing/save", file, also_correct=True, seen=shown["with_corrections"])


def register(prefix, note):
    rows = (f"{prefix} {n},لوحة,king {n % RULERS},{n % 11 + 1},Bay {n} {prefix},{note},Unread\r\n" for n in range(MOST_ROWS))
    return "Number,Description,Ruler,Year of the reign,Place,Note,Material\r\n" + "".join(rows)


def check_imports():
    add_chronologies()
    assert import_file(register("SR", "Worn."))["entered"] == MOST_ROWS
    download = opener.open(f"{URL}/catalog.csv").read().decode()
    assert import_file(download)["left_alone"] == MOST_ROWS
    assert import_file(register("JE", "Worn. " * 25))["entered"] == MOST_ROWS
    largest = register("JE", "م" * 222)
    largest += "\n" * (MOST_BYTES - len(largest.encode()))
    assert import_file(largest)["corrected"] == MOST_ROWS
    assert send_file("importing/preview", "Number".ljust(MOST_BYTES, ","))["lines"] == []


def check_places_are_downloaded():
    began = time.monotonic()
    file = opener.open(f"{URL}/catalog.csv").read()
    seconds = time.monotonic() - began
    print(f"catalog.csv, {len(file):,} bytes: {seconds * 1000:.0f} ms")
    assert seconds < 1
    rows = csv.DictReader(io.StringIO(file.decode("utf-8-sig"), newline=""))
    expected = [(f"{prefix} {n}", f"Bay {n} {prefix}") for prefix in ["JE", "SR"] for n in range(MOST_ROWS)]
    assert [(row["Number"], row["Place"]) for row in rows] == expected


def check_no_file_is_kept():
    kept = b"".join(path.read_bytes() for path in [pathlib.Path("server.log"), *pathlib.Path("imported").iterdir()])
    assert b"Bay 9999" in kept and b"Unread" not in kept


def check_long_records():
    # Each correction writes the object's history too, so this small file changes over 80 MB.
    long = "م" * 2000
    for start in range(0, MOST_ROWS, 1000):
        rows = "".join(f"L {n},Jar,King 1,{long}\n" for n in range(start, start + 1000))
        file = f"Number,Description,Ruler,Note\n{rows}"
        seen = send_file("importing/preview", file)["without_corrections"]
        send_file("importing/save", file, also_correct=False, seen=seen)
    years = "Number,Year of the reign\n" + "".join(f"L {n},2\n" for n in range(MOST_ROWS))
    assert import_file(years)["corrected"] == MOST_ROWS


def check_long_download():
    # With their places, these records need more memory than a request usually gets.
    wording, place = "م" * 1600, "𓂀" * 200
    for start in range(0, MOST_ROWS, 1000):
        file = "Number,Wording,Place\n" + "".join(f"L {n},{wording},{place}\n" for n in range(start, start + 1000))
        send_file("importing/save", file, also_correct=True, seen=send_file("importing/preview", file)["with_corrections"])
    assert opener.open(f"{URL}/catalog.csv").read().count(place.encode()) == MOST_ROWS


with server({}):
    pass  # It has to start with no settings and no data.
with server(ADMIN):
    call("account/sign_in", email=ADMIN["ADMIN_EMAIL"], password=ADMIN["ADMIN_PASSWORD"])
    object_ids = fill()
with server({}):
    check(object_ids)
with server({**ADMIN, "DATA": "imported"}):
    call("account/sign_in", email=ADMIN["ADMIN_EMAIL"], password=ADMIN["ADMIN_PASSWORD"])
    check_imports()
with server({"DATA": "imported"}):
    assert call("catalog/page", query={})["found"]["total"] == 2 * MOST_ROWS
    check_places_are_downloaded()
    check_no_file_is_kept()
    check_long_records()
    check_long_download()
