#!/usr/bin/env python3
"""Runs the built server on the largest tables and party that it accepts, and then kills it."""
import datetime
import urllib.parse

from helpers import AREAS, BEDS, DAYS, LINKS, TRAVELERS, call, documents, flight, log_in, start, tables, this_minute


def families(prefix=""):
    people = [{"id": f"t{i}", "name": "n" * 200, "documents": documents(f"{prefix}{i}")} for i in range(TRAVELERS)]
    return [{**people[i], "children": [people[i + 1]]} for i in range(0, TRAVELERS, 2)]


def book_everyone(start, end):
    """Books each family in another area, for the whole layover, and then has them all planned again."""
    adults = families("B")
    party = call("POST", "/parties", {"arrival": flight("a0", start), "departure": flight("a1", end), "adults": adults})
    path = f"/parties/{party['id']}"
    period = {"from": start.isoformat(), "until": end.isoformat()}
    for i, adult in enumerate(adults):
        call("PUT", f"{path}/travelers/{adult['id']}/bed", {"area": f"a{AREAS - 1 - i}", **period})
    assert all("bed" in traveler for traveler in call("POST", f"{path}/rebook", {})["travelers"])

    areas = call("GET", f"/beds?{urllib.parse.urlencode(period)}")["areas"]
    assert sum(BEDS - area["free"] for area in areas) == TRAVELERS
    assert len(call("GET", f"/parties?beds_in=a{AREAS - 1}")["parties"]) == 1
    call("DELETE", f"{path}/travelers/t0/bed")
    call("DELETE", path)


def add_last_child(start, end):
    """Fills the party with a child whose permits begin late, so that one group of all of it is planned again."""
    people = [{"id": f"t{i}", "name": "n" * 200, "documents": documents(f"C{i}")} for i in range(TRAVELERS - 1)]
    adults = [{**people[0], "children": people[1:]}]
    party = call("POST", "/parties", {"arrival": flight("a0", start), "departure": flight("a1", end), "adults": adults})
    path = f"/parties/{party['id']}"
    bed = {"area": f"a{AREAS - 1}", "from": start.isoformat(), "until": end.isoformat()}
    call("PUT", f"{path}/travelers/t0/bed", bed)

    late = (end - datetime.timedelta(days=2)).date().isoformat()
    child = {"id": "last", "name": "n" * 200, "documents": documents("LAST", late)}
    party = call("POST", f"{path}/travelers/t1/children", child)
    assert len(party["travelers"]) == TRAVELERS and all("bed" in traveler for traveler in party["travelers"])
    assert len({change["traveler"] for change in party["changes"]}) == TRAVELERS
    call("DELETE", path)


def exercise():
    """Returns the party, which is left in the country."""
    airport = tables()
    call("PUT", "/tables", airport)
    assert len(call("GET", "/tables")["links"]) == LINKS

    # The gate can only be reached through the country, so the search first tries all of the airside.
    now = this_minute()
    end = now + datetime.timedelta(days=DAYS)
    adults = families()
    party = call("POST", "/parties", {"arrival": flight("a0", now), "departure": flight("a1", end), "adults": adults})
    path = f"/parties/{party['id']}"
    assert all(len(traveler["passes"]) == 3 for traveler in party["travelers"])

    shown = {t["id"]: t["passes"][1]["crossing"]["document"] for t in party["travelers"][:2]}
    call("POST", f"{path}/scans", {"traveler": "t0", "pass": 2, "shown": shown})
    call("PUT", f"{path}/travelers/t2/documents", {"documents": documents("NEW")})
    call("PUT", f"{path}/travelers/t3/adult", {"adult": "t4"})

    # Each day on which a group's permits begin takes more searching.
    days = [(now + datetime.timedelta(days=1 + i % (DAYS - 1))).date().isoformat() for i in range(TRAVELERS)]
    waiting = [{"id": f"t{i}", "name": "n" * 200, "documents": documents(f"W{i}", day)} for i, day in enumerate(days)]
    later = call("POST", "/parties", {"arrival": flight("a0", now), "departure": flight("a1", end), "adults": waiting})
    assert all(len(traveler["passes"]) == 3 for traveler in later["travelers"])
    bed = {"area": "a2", "from": now.isoformat(), "until": end.isoformat()}
    assert "bed" in call("PUT", f"/parties/{later['id']}/travelers/t5/bed", bed)["travelers"][5]
    call("DELETE", f"/parties/{later['id']}")
    book_everyone(now, end)
    add_last_child(now, end)

    # With the gate cut off, the search has to try everything, from both of the party's areas.
    del airport["links"][1]
    call("PUT", "/tables", airport)
    party = call("POST", f"{path}/rebook", {})
    assert all(traveler["needs"] == ["rebooking"] for traveler in party["travelers"])
    assert len(call("GET", "/parties?need=rebooking")["parties"]) == 1

    party = call("POST", f"{path}/rebook", {"departure": flight("a0", end)})
    assert party["travelers"][0]["passes"][-1]["crossing"]["document"] == shown["t0"]
    assert len(call("GET", f"{path}/history")["events"]) >= 1
    return party


def main():
    server = start()
    try:
        log_in()
        party = exercise()
        server.kill()
        server.wait()
        server = start()
        assert call("GET", f"/parties/{party['id']}")["travelers"] == party["travelers"]

        # Two of it are still in the country, so it's closed only once its flight has gone.
        gone = datetime.datetime.now(datetime.timezone.utc) - datetime.timedelta(hours=1)
        call("POST", f"/parties/{party['id']}/rebook", {"departure": flight("a0", gone)})
        call("DELETE", f"/parties/{party['id']}?inside=true")
        server.terminate()
        assert server.wait(20) == 0
    finally:
        server.kill()


if __name__ == "__main__":
    main()
