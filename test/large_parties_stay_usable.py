#!/usr/bin/env python3
"""Checks on the built server that a party which was registered isn't too large for any later request."""
import datetime

from helpers import BEDS, CLOSINGS, DAYS, TRAVELERS, call, clock, documents, flight, log_in, start, tables, this_minute


def register(arrival, departure, adults):
    party = call("POST", "/parties", {"arrival": arrival, "departure": departure, "adults": adults})
    return f"/parties/{party['id']}", party


def back_and_forth(areas, travelers):
    """Registers a party that has to walk along a row of areas and back, three times a day."""
    now = this_minute()
    turns = [*range(areas), *range(areas - 2, 0, -1)] * 3
    minutes = 1440 // len(turns)
    first, margin = now.hour * 60 + now.minute, min(5, minutes // 4)

    def closed(area):
        own = [first + i * minutes for i, turn in enumerate(turns) if turn == area]
        return [{"from": clock(a + minutes + margin), "until": clock(b - margin)} for a, b in zip(own, own[1:] + own)]

    call("PUT", "/tables", {
        "time_zone": "UTC",
        "areas": [{"id": f"a{i}", "terminal": "1", "side": "airside", "closed": closed(i), "beds": BEDS} for i in range(areas)],
        "links": [{"id": f"l{i}", "from": f"a{i}", "to": f"a{i + 1}", "minutes": 1} for i in range(areas - 1)],
        "documents": [{"kind": "passport", "transit": "alone", "entry": "free"}],
    })
    adults = [{"id": f"t{i}", "name": "n", "documents": documents(f"L{i}")[:1]} for i in range(travelers)]
    end = now + datetime.timedelta(days=13, hours=16, minutes=10 if minutes > 10 else 1)
    return register(flight("a0", now), flight("a0", end), adults)


def spread_out(airport, count, adults):
    """Registers a party, and scans `count` of its adults into an area each. It's left with no flight ahead, on `airport`."""
    airside = [area["id"] for area in airport["areas"][2:] if area["side"] == "airside"][:count]
    call("PUT", "/tables", {
        **airport,
        "areas": [{**area, "closed": []} for area in airport["areas"]],
        "links": [{"id": area, "from": "a0", "to": area, "minutes": 1} for area in airside],
    })
    now = this_minute()
    soon = now + datetime.timedelta(hours=1)
    path, party = register(flight("a0", now), flight("a0", soon), adults)
    for i, area in enumerate(airside):
        traveler = call("POST", f"{path}/rebook", {"departure": flight(area, soon)})["travelers"][i]
        call("POST", f"{path}/scans", {"traveler": traveler["id"], "pass": traveler["passes"][1]["number"]})
    call("POST", f"{path}/rebook", {"departure": flight("a0", now - datetime.timedelta(hours=1))})
    call("PUT", "/tables", airport)
    return path


def scan_long_routes():
    path, party = back_and_forth(6, TRAVELERS)
    assert all(len(traveler["passes"]) == 411 for traveler in party["travelers"])
    assert call("POST", f"{path}/scans", {"traveler": "t0", "pass": 1})["travelers"][0]["seen_in"] == "a0"
    call("DELETE", path)


def rebook_from_many_areas():
    adults = [{"id": f"t{i}", "name": "n" * 200, "documents": documents(f"S{i}")} for i in range(TRAVELERS)]
    path = spread_out(tables(), 30, adults)
    party = call("POST", f"{path}/rebook", {"departure": flight("a1", this_minute() + datetime.timedelta(days=DAYS))})
    assert len({traveler["passes"][0]["area"] for traveler in party["travelers"]}) == 31
    call("DELETE", path)


def send_every_request(path):
    """A party that was taken has to take every kind of request, and end up with passes for everyone."""
    party = call("POST", f"{path}/rebook", {})
    assert all(traveler["passes"] for traveler in party["travelers"])
    departure, last = party["departure"], party["travelers"][-1]
    call("POST", f"{path}/scans", {"traveler": last["id"], "pass": last["passes"][0]["number"]})
    call("PUT", f"{path}/travelers/t0/documents", {"documents": documents("NEW")})
    call("POST", f"{path}/travelers/{last['id']}/children", {"id": "kid", "name": "n", "documents": documents("KID")})
    call("PUT", f"{path}/travelers/kid/adult", {"adult": party["travelers"][-2]["id"]})
    stay = {"area": last["passes"][-1]["area"], "from": party["arrival"]["at"], "until": departure["at"]}
    call("PUT", f"{path}/travelers/t0/bed", stay)
    call("DELETE", f"{path}/travelers/t0/bed")

    sooner = datetime.datetime.fromisoformat(departure["at"].replace("Z", "+00:00")) - datetime.timedelta(days=1)
    call("POST", f"{path}/rebook", {"departure": flight(departure["area"], sooner)})
    assert all(traveler["passes"] for traveler in call("GET", path)["travelers"])
    call("GET", f"{path}/history")
    call("GET", "/parties")
    call("DELETE", path)


def with_longest_routes():
    path, party = back_and_forth(61, 5)
    assert len(party["travelers"][0]["passes"]) > 4900
    return path


def with_most_entries():
    """Each of the two areas closes six times a day, and each entry takes a permit of its own."""
    now = this_minute()
    minute = now.hour * 60 + now.minute

    def area(name, side, first):
        closed = [{"from": clock(minute + first + i * 240), "until": clock(minute + first + i * 240 + 60)} for i in range(CLOSINGS)]
        return {"id": name, "terminal": "1", "side": side, "closed": closed, "beds": BEDS}

    call("PUT", "/tables", {
        "time_zone": "UTC",
        "areas": [area("pier", "airside", 30), area("hall", "landside", 150)],
        "links": [{"id": "border", "from": "pier", "to": "hall", "minutes": 5}],
        "documents": [{"kind": "passport", "transit": "alone", "entry": "with_permit"}],
    })
    adults = [{"id": f"t{i}", "name": "n", "documents": documents(f"E{i}")} for i in range(TRAVELERS - 1)]
    path, party = register(flight("pier", now), flight("pier", now + datetime.timedelta(days=DAYS)), adults)
    assert len(party["travelers"][0]["passes"]) == 1 + 2 * CLOSINGS * DAYS
    return path


def with_most_searches():
    """Each of the groups that are spread out has a bed, and waits for its permits."""
    now, count = this_minute(), 12
    begins = [(now + datetime.timedelta(days=1 + i % 6)).date().isoformat() for i in range(TRAVELERS - 1)]
    adults = [{"id": f"t{i}", "name": "n", "documents": documents(f"M{i}", day)} for i, day in enumerate(begins)]
    path, end = spread_out(tables(), count, adults), now + datetime.timedelta(days=DAYS)
    call("POST", f"{path}/rebook", {"departure": flight("a1", end)})
    for i in range(count):
        call("PUT", f"{path}/travelers/t{i}/bed", {"area": "a0", "from": now.isoformat(), "until": end.isoformat()})
    return path


server = start()
try:
    log_in()
    scan_long_routes()
    rebook_from_many_areas()
    for largest in [with_longest_routes, with_most_entries, with_most_searches]:
        send_every_request(largest())
    server.terminate()
    assert server.wait(20) == 0
finally:
    server.kill()
