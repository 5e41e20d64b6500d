#!/usr/bin/env python3
"""Opens data that was saved by the last release without closings, and holds the first one.

before_closings.tar.gz has that release's store. Alder (55m), Birch (90m, 25%) and Cedar (30m, 20%)
are confirmed and signed. Damson (11m) and Elm (80m, 15%) are only confirmed, and Fir (22m) is only
signed. Its accounts are large_fund.py's.
"""
import pathlib, subprocess, tempfile
from large_fund import PASSWORD, Client, serving


def admitted(admin):
    return [investor["admitted"] for investor in admin.call("pipeline/list")["investors"]]


with tempfile.TemporaryDirectory() as folder:
    data = pathlib.Path(folder, "data")
    data.mkdir(mode=0o700)
    subprocess.run(["tar", "-xzf", pathlib.Path(__file__).with_suffix(".tar.gz"), "-C", data], check=True)
    admin = Client()
    with serving(folder):
        admin.call("account/sign_in", email="admin@example.com", password=PASSWORD)
        overview, register = admin.call("overview/read"), admin.call("register/read")
        assert overview["today"]["closing"]["total"] == 100_000_000 and not overview.get("admitted")
        rows = register["next"]["draft"]["rows"]
        assert register["held"] == [] and admitted(admin) == [0] * 6
        assert [(row["name"], row["before"], row["after"]) for row in rows] == [
            ("Alder", 0, 55_000_000), ("Birch", 0, 25_000_000), ("Cedar", 0, 20_000_000)]
        admin.call("register/hold", seen=register["next"], date=admin.call("register/today"))

    with serving(folder):
        assert admitted(admin) == [55_000_000, 25_000_000, 20_000_000, 0, 0, 0]
        assert admin.call("register/read")["held"][0]["rows"] == rows
