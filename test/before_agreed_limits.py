#!/usr/bin/env python3
"""Opens data that was saved by the last release whose annulments went by the present limit alone.

before_agreed_limits.tar.gz has two of that release's stores. Both have before_annulments.py's fund,
in which Alder's agreed limit is 45.84%, which was then edited to 55%.
- In edited/, closing 2 stands. Bo is an admin, and has invited Bea as another. That link was made to
  last for a century, so that this script doesn't go stale after a week.
- In annulled/, closing 2 was annulled, with a reason of 5,000 characters, and closing 1 is dated 1927.
"""
from harness import accept_invitation, admitted_amounts, admitted_total, refusal, serving, signed_in, unpacked

BEAS_CODE = "25c01367f6286f5e6f41b58e22119dbn"


def check_edited(admin):
    said = refusal(admin, "register/annul", number=2, reason="A slip")
    assert "Alder would have" in said and "at least 55%" in said and "confirmed and signed" in said
    assert admitted_total(admin) == 120_000_000

    # That release didn't save who sent an invitation, so this one outlasts Bo.
    bo = next(person for person in admin.call("people/list") if person["name"] == "Bo")
    admin.call("people/set_disabled", id=bo["id"], is_disabled=True)
    accept_invitation(BEAS_CODE)
    assert signed_in("bea").call("account/me")["role"] == "admin"


def check_annulled(admin):
    assert admitted_total(admin) == 100_000_000
    second, first = admin.call("register/read")["held"]
    assert second["annulled"]["reason"] == "A slip. " * 625 and first["date"] == "1927-01-09"
    assert admin.call("history/of_fund")["happenings"][0]["annulment_reason"] == "A slip. " * 625

    # A closing from 1927 that still stands doesn't let the next one be dated before 2000.
    alder = admin.call("pipeline/list")["investors"][0]["id"]
    counsel = signed_in("carl")
    counsel.call("review/confirm", seen=counsel.call("dossier/open", id=alder)["matter"]["submission"])
    admin.call("pipeline/move", seen=admin.call("dossier/open", id=alder)["progress"], stage="signed")
    upcoming = admin.call("register/read")["next"]
    assert "before 1 January 2000" in refusal(admin, "register/hold", seen=upcoming, date="1999-12-31")


def check_annulled_in_turn(admin):
    admin.call("register/annul", number=1, reason="The wrong year")
    assert admitted_amounts(admin) == [0] * 5


for store, check in [("edited", check_edited), ("annulled", check_annulled), ("annulled", check_annulled_in_turn)]:
    with unpacked("before_agreed_limits.tar.gz", f"{store}/data") as data, serving(data):
        check(signed_in("admin"))
