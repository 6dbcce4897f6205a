"""What the scripts share: starting and calling the built server, and the largest tables and papers."""
import datetime
import json
import os
import random
import subprocess
import time
import urllib.error
import urllib.request

AREAS, LINKS, CLOSINGS, ACCEPTED, BEDS = 200, 1000, 6, 5000, 5000
TRAVELERS, DOCUMENTS, PERMITS, DAYS = 100, 10, 10, 14
PASSWORD = "a long password"
rng = random.Random(1)
token = ""


def start():
    settings = dict(os.environ, ADMIN_NAME="boss", ADMIN_PASSWORD=PASSWORD)
    server = subprocess.Popen([os.environ["PROGRAM"]], env=settings, stdout=subprocess.PIPE)
    assert server.stdout.readline(), "the server didn't start"
    return server


def call(method, path, body=None):
    headers = {"content-type": "application/json"}
    if token:
        headers["authorization"] = f"Bearer {token}"
    data = None if body is None else json.dumps(body, separators=(",", ":")).encode()
    request = urllib.request.Request(os.environ["URL"] + path, data, headers, method=method)
    began = time.monotonic()
    try:
        reply = urllib.request.urlopen(request, timeout=60).read()
    except urllib.error.HTTPError as refusal:
        raise SystemExit(f"{method} {path}: {refusal.code} {refusal.read()}")
    print(f"{method} {path}: {len(reply)} bytes in {time.monotonic() - began:.3f} s")
    return json.loads(reply) if reply else None


def log_in():
    global token
    token = call("POST", "/login", {"name": "boss", "password": PASSWORD})["token"]


def this_minute():
    return datetime.datetime.now(datetime.timezone.utc).replace(second=0, microsecond=0)


def clock(minute):
    return f"{minute // 60 % 24:02}:{minute % 60:02}"


def closings():
    starts = [i * 240 + rng.randrange(180) for i in range(CLOSINGS)]
    return [{"from": clock(at), "until": clock(at + 5 + rng.randrange(50))} for at in starts]


def tables():
    """The first two areas are the gates. They never close, nor does the landside area that joins them."""
    areas = [
        {"id": f"a{i}", "terminal": str(i % 7), "side": "landside" if i % 4 == 3 else "airside",
         "escorted": i % 5 == 4, "closed": closings(), "beds": BEDS}
        for i in range(AREAS)
    ]
    areas[-1]["closed"] = []
    for gate in areas[:2]:
        gate["closed"] = []
    ends = [(0, AREAS - 1), (1, AREAS - 1)]
    while len(ends) < LINKS:
        ends.append(rng.sample([0, *range(2, AREAS)], 2))
    links = [
        {"id": f"l{i}", "from": f"a{a}", "to": f"a{b}", "minutes": 1 + rng.randrange(60),
         "escorted": i % 6 == 5, "closed": closings() if i > 1 else []}
        for i, (a, b) in enumerate(ends)
    ]
    documents = [
        {"kind": "passport", "issuer": f"C{i}", "transit": "escorted", "entry": "with_permit"}
        for i in reversed(range(ACCEPTED))
    ]
    return {"time_zone": "Europe/Berlin", "areas": areas, "links": links, "documents": documents}


def documents(who, valid_from="2000-01-01"):
    dates = {"valid_from": valid_from, "expires": "9999-12-31"}
    return [
        {"kind": "passport", "issuer": f"C{d}", "number": f"P{who}", "expires": "9999-12-31",
         "permits": [{"number": f"V{who}X{d}X{p}", "entries": "single", **dates} for p in range(PERMITS)]}
        for d in range(DOCUMENTS)
    ]


def flight(area, when):
    return {"flight": "XX 1", "area": area, "at": when.isoformat(timespec="seconds")}
