#!/usr/bin/env python3
"""Opens data that was saved by the last release without annulments, and annuls its second closing.

before_annulments.tar.gz has that release's store. Closing 1 admitted Alder, Birch and Cedar for 55m,
25m and 20m. Closing 2 added 11m for Damson, 5m for Birch and 4m for Cedar. Elm hasn't signed.
"""
from harness import admitted_amounts, admitted_total, serving, signed_in, unpacked

with unpacked("before_annulments.tar.gz") as data:
    with serving(data):
        admin = signed_in("admin")
        held = admin.call("register/read")["held"]
        assert [(closing["number"], closing.get("annulled")) for closing in held] == [(2, None), (1, None)]
        assert admitted_total(admin) == 120_000_000
        assert admitted_amounts(admin) == [55_000_000, 30_000_000, 24_000_000, 11_000_000, 0]
        admin.call("register/annul", number=2, reason="Damson never signed")

    with serving(data):
        assert admitted_total(admin) == 100_000_000
        assert admitted_amounts(admin) == [55_000_000, 25_000_000, 20_000_000, 0, 0]
        second, first = admin.call("register/read")["held"]
        assert second["annulled"]["reason"] == "Damson never signed" and not first.get("annulled")
        assert [second["rows"], first["rows"]] == [closing["rows"] for closing in held]
