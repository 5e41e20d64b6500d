#!/usr/bin/env python3
"""Fills the built server with 1,000 investors, and checks its figures, two closings and their
annulments against a plain version.

The first three investors' limits add up to 99.97%, and the rest are tiny beside them. Such a fund is
slow to trim, since it sheds the euros that are lost to rounding one round at a time.
"""
import json, random, re, tempfile, time
from harness import accept_invitation, admitted_amounts, refusal, serving, signed_in, wait_for


def invited_counsel(admin, log_path):
    admin.call("people/invite", name="Carl", email="carl@example.com", role="counsel")
    accept_invitation(wait_for(lambda: re.search(r"/reset#([\w-]+)", open(log_path).read()))[1])
    return signed_in("carl")


def trim_repeatedly(promises):
    """Takes (euros, hundredths of a percent) for each investor, and returns the usable total."""
    unlimited = sum(euros for euros, share in promises if share is None)
    limited = [(euros, share) for euros, share in promises if share is not None]
    total = sum(euros for euros, _ in promises)
    while (lower := unlimited + sum(min(e, total * s // 10_000) for e, s in limited)) < total:
        total = lower
    return total


def check(admin, counsel):
    draw = random.Random(1)
    signed = [(100_000_000_000, share) for share in (3_333, 3_331, 3_333)]
    signed += [(draw.randint(1, 999), None) for _ in range(497)]
    unsigned = [(draw.randint(1, 999), None) for _ in range(500)]
    for number, (euros, share) in enumerate(signed + unsigned):
        terms = {"name": f"Investor {number}", "amount": str(euros), "limit": share and share / 100}
        id = admin.call("pipeline/add", terms=terms)
        counsel.call("review/confirm", seen={"id": id, "terms": terms, "verdict": "waiting", "revision": 0})
        if number < len(signed):
            seen = {"id": id, "terms": terms, "stage": "in_talks", "revision": 0}
            admin.call("pipeline/move", seen=seen, stage="signed")

    began = time.monotonic()
    overview = admin.call("overview/read")
    print(f"The overview took {time.monotonic() - began:.2f} s.")
    assert overview["today"]["closing"]["total"] == trim_repeatedly(signed)
    assert overview["total_if_all_sign"] == trim_repeatedly(signed + unsigned)
    best = overview["candidates"][0]["preview"]["total"]
    assert best == trim_repeatedly(signed + [max(unsigned, key=lambda promise: promise[0])])
    after_first = check_closing(admin, signed)

    # This tops up the first three.
    for candidate in overview["candidates"]:
        progress = admin.call("dossier/open", id=candidate["promise"]["id"])["progress"]
        admin.call("pipeline/move", seen=progress, stage="signed")
    check_closing(admin, signed + unsigned)
    check_annulment(admin, 2, after_first)
    check_annulment(admin, 1, [0] * len(after_first))


def check_closing(admin, promises):
    total = trim_repeatedly(promises)
    usable = [min(euros, total * (share or 10_000) // 10_000) for euros, share in promises]
    upcoming, today = admin.call("register/read")["next"], admin.call("register/today")
    began = time.monotonic()
    admin.call("register/hold", seen=upcoming, date=today)
    print(f"A closing of {len(promises)} rows took {time.monotonic() - began:.2f} s.")
    assert admin.call("register/read")["held"][0]["rows"] == upcoming["draft"]["rows"]
    admitted = admitted_amounts(admin)
    assert admitted == usable + [0] * (len(admitted) - len(usable))
    return admitted


def check_annulment(admin, number, expected):
    # The first is nearly all that a request may hold, and the second is the most that's allowed.
    assert "up to 1,000 characters" in refusal(admin, "register/annul", number=number, reason="A slip. " * 249_000)
    reason = "\N{SCROLL}" * 1_000
    began = time.monotonic()
    admin.call("register/annul", number=number, reason=reason)
    print(f"Annulling closing {number} took {time.monotonic() - began:.2f} s.")
    assert admitted_amounts(admin) == expected
    assert admin.call("register/read")["held"][-number]["annulled"]["reason"] == reason
    assert len(json.dumps(admin.call("history/of_fund"), default=float, ensure_ascii=False).encode()) < 200_000


with tempfile.TemporaryDirectory() as folder, serving(f"{folder}/data") as log_path:
    admin = signed_in("admin")
    check(admin, invited_counsel(admin, log_path))
