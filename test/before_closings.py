#!/usr/bin/env python3
"""Opens data that was saved by the last release without closings, and holds the first one.

before_closings.tar.gz has that release's store. Alder (55m), Birch (90m, 25%) and Cedar (30m, 20%)
are confirmed and signed. Damson (11m) and Elm (80m, 15%) are only confirmed, and Fir (22m) is only
signed.
"""
from harness import admitted_amounts, serving, signed_in, unpacked

with unpacked("before_closings.tar.gz") as data:
    with serving(data):
        admin = signed_in("admin")
        overview, register = admin.call("overview/read"), admin.call("register/read")
        assert overview["today"]["closing"]["total"] == 100_000_000 and not overview.get("admitted")
        rows = register["next"]["draft"]["rows"]
        assert register["held"] == [] and admitted_amounts(admin) == [0] * 6
        assert [(row["name"], row["before"], row["after"]) for row in rows] == [
            ("Alder", 0, 55_000_000), ("Birch", 0, 25_000_000), ("Cedar", 0, 20_000_000)]
        admin.call("register/hold", seen=register["next"], date=admin.call("register/today"))

    with serving(data):
        assert admitted_amounts(admin) == [55_000_000, 25_000_000, 20_000_000, 0, 0, 0]
        assert admin.call("register/read")["held"][0]["rows"] == rows
