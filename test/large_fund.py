#!/usr/bin/env python3
"""Fills the built server with 1,000 investors, and checks its figures, two closings and their
annulments against a plain version.

The first three investors' limits add up to 99.97%, and the rest are tiny beside them. Such a fund is
slow to trim, since it sheds the euros that are lost to rounding one round at a time.
"""
import contextlib, json, os, random, re, subprocess, tempfile, time, urllib.error, urllib.request, uuid
from decimal import Decimal

URL = os.environ["URL"]
PASSWORD = "a-long-test-password"


class Client:
    cookie = ""

    def call(self, path, **arguments):
        headers = {"content-type": "application/json", "origin": URL, "cookie": self.cookie,
                   "idempotency-key": str(uuid.uuid4())}
        body = json.dumps(arguments, default=float).encode()
        request = urllib.request.Request(f"{URL}/_calls/{path}", body, headers)
        with urllib.request.urlopen(request, timeout=60) as reply:
            self.cookie = reply.headers.get("set-cookie", self.cookie).split(";")[0]
            return json.loads(reply.read() or "null", parse_float=Decimal)


def refusal(client, path, **arguments):
    try:
        client.call(path, **arguments)
    except urllib.error.HTTPError as error:
        assert error.code == 400, error.code
        return error.read().decode()
    raise AssertionError(f"{path} was accepted")


def wait_for(find):
    for _ in range(300):
        if found := find():
            return found
        time.sleep(0.1)
    raise TimeoutError("the server never got that far")


def is_up():
    try:
        return urllib.request.urlopen(f"{URL}/healthz", timeout=5).status == 200
    except OSError:
        return False


def sign_in_both(log_path):
    admin, counsel = Client(), Client()
    admin.call("account/sign_in", email="admin@example.com", password=PASSWORD)
    admin.call("people/invite", name="Carl", email="carl@example.com", role="counsel")
    code = wait_for(lambda: re.search(r"/reset#([\w-]+)", open(log_path).read()))[1]
    counsel.call("reset/set_password", code=code, password=PASSWORD)
    counsel.call("account/sign_in", email="carl@example.com", password=PASSWORD)
    return admin, counsel


def trim_repeatedly(promises):
    """Takes (euros, hundredths of a percent) for each investor, and returns the usable total."""
    unlimited = sum(euros for euros, share in promises if share is None)
    limited = [(euros, share) for euros, share in promises if share is not None]
    total = sum(euros for euros, _ in promises)
    while (lower := unlimited + sum(min(e, total * s // 10_000) for e, s in limited)) < total:
        total = lower
    return total


def check(admin, counsel):
    draw = random.Random(1)
    signed = [(100_000_000_000, share) for share in (3_333, 3_331, 3_333)]
    signed += [(draw.randint(1, 999), None) for _ in range(497)]
    unsigned = [(draw.randint(1, 999), None) for _ in range(500)]
    for number, (euros, share) in enumerate(signed + unsigned):
        terms = {"name": f"Investor {number}", "amount": str(euros), "limit": share and share / 100}
        id = admin.call("pipeline/add", terms=terms)
        counsel.call("review/confirm", seen={"id": id, "terms": terms, "verdict": "waiting", "revision": 0})
        if number < len(signed):
            seen = {"id": id, "terms": terms, "stage": "in_talks", "revision": 0}
            admin.call("pipeline/move", seen=seen, stage="signed")

    began = time.monotonic()
    overview = admin.call("overview/read")
    print(f"The overview took {time.monotonic() - began:.2f} s.")
    assert overview["today"]["closing"]["total"] == trim_repeatedly(signed)
    assert overview["total_if_all_sign"] == trim_repeatedly(signed + unsigned)
    best = overview["candidates"][0]["preview"]["total"]
    assert best == trim_repeatedly(signed + [max(unsigned, key=lambda promise: promise[0])])
    after_first = check_closing(admin, signed)

    # This tops up the first three.
    for candidate in overview["candidates"]:
        progress = admin.call("dossier/open", id=candidate["promise"]["id"])["progress"]
        admin.call("pipeline/move", seen=progress, stage="signed")
    check_closing(admin, signed + unsigned)
    check_annulment(admin, 2, after_first)
    check_annulment(admin, 1, [0] * len(after_first))


def admitted_amounts(admin):
    return [investor["admitted"] for investor in admin.call("pipeline/list")["investors"]]


def check_closing(admin, promises):
    total = trim_repeatedly(promises)
    usable = [min(euros, total * (share or 10_000) // 10_000) for euros, share in promises]
    upcoming, today = admin.call("register/read")["next"], admin.call("register/today")
    began = time.monotonic()
    admin.call("register/hold", seen=upcoming, date=today)
    print(f"A closing of {len(promises)} rows took {time.monotonic() - began:.2f} s.")
    assert admin.call("register/read")["held"][0]["rows"] == upcoming["draft"]["rows"]
    admitted = admitted_amounts(admin)
    assert admitted == usable + [0] * (len(admitted) - len(usable))
    return admitted


def check_annulment(admin, number, expected):
    # The first is nearly all that a request may hold, and the second is the most that's allowed.
    assert "up to 1,000 characters" in refusal(admin, "register/annul", number=number, reason="A slip. " * 249_000)
    reason = "\N{SCROLL}" * 1_000
    began = time.monotonic()
    admin.call("register/annul", number=number, reason=reason)
    print(f"Annulling closing {number} took {time.monotonic() - began:.2f} s.")
    assert admitted_amounts(admin) == expected
    assert admin.call("register/read")["held"][-number]["annulled"]["reason"] == reason
    assert len(json.dumps(admin.call("history/of_fund"), default=float, ensure_ascii=False).encode()) < 200_000


@contextlib.contextmanager
def serving(folder):
    """Runs the built server on the data in folder/data, and gives the path of its log."""
    settings = {"DATA": f"{folder}/data", "SMTP": "log",
                "ADMIN_EMAIL": "admin@example.com", "ADMIN_PASSWORD": PASSWORD}
    with open(f"{folder}/log", "w") as log:
        server = subprocess.Popen([os.environ["PROGRAM"]], env=os.environ | settings, stdout=log, stderr=log)
        try:
            wait_for(is_up)
            yield log.name
        finally:
            server.terminate()
            server.wait()


if __name__ == "__main__":
    with tempfile.TemporaryDirectory() as folder, serving(folder) as log_path:
        check(*sign_in_both(log_path))
