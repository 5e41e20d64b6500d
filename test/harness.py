"""What the scripts beside this one share: starting the built server, signing in and calling it.

It isn't a test, so it has no #! line. Every account, also in the archives, has PASSWORD.
"""
import contextlib, json, os, pathlib, subprocess, tempfile, time, urllib.error, urllib.request, uuid
from decimal import Decimal

URL = os.environ["URL"]
PASSWORD = "a-long-test-password"


class Client:
    cookie = ""

    def call(self, path, **arguments):
        headers = {"content-type": "application/json", "origin": URL, "cookie": self.cookie,
                   "idempotency-key": str(uuid.uuid4())}
        body = json.dumps(arguments, default=float).encode()
        request = urllib.request.Request(f"{URL}/_calls/{path}", body, headers)
        with urllib.request.urlopen(request, timeout=60) as reply:
            self.cookie = reply.headers.get("set-cookie", self.cookie).split(";")[0]
            return json.loads(reply.read() or "null", parse_float=Decimal)


def signed_in(name):
    client = Client()
    client.call("account/sign_in", email=f"{name}@example.com", password=PASSWORD)
    return client


def accept_invitation(code):
    Client().call("reset/set_password", code=code, password=PASSWORD)


def refusal(client, path, **arguments):
    try:
        client.call(path, **arguments)
    except urllib.error.HTTPError as error:
        assert error.code == 400, error.code
        return error.read().decode()
    raise AssertionError(f"{path} was accepted")


def admitted_amounts(client):
    return [investor["admitted"] for investor in client.call("pipeline/list")["investors"]]


def admitted_total(client):
    return client.call("overview/read")["admitted"]["total"]


def wait_for(find):
    for _ in range(300):
        if found := find():
            return found
        time.sleep(0.1)
    raise TimeoutError("the server never got that far")


def is_up():
    try:
        return urllib.request.urlopen(f"{URL}/healthz", timeout=5).status == 200
    except OSError:
        return False


@contextlib.contextmanager
def unpacked(archive, store="."):
    """Gives a fresh copy of an earlier release's data. `store` is its path inside the archive."""
    with tempfile.TemporaryDirectory() as folder:
        subprocess.run(["tar", "-xzf", pathlib.Path(__file__).with_name(archive), "-C", folder], check=True)
        data = pathlib.Path(folder, store)
        data.chmod(0o700)
        yield data


@contextlib.contextmanager
def serving(data):
    """Runs the built server on the folder `data`, and gives the path of its log."""
    settings = {"DATA": str(data), "SMTP": "log",
                "ADMIN_EMAIL": "admin@example.com", "ADMIN_PASSWORD": PASSWORD}
    with tempfile.NamedTemporaryFile("w") as log:
        server = subprocess.Popen([os.environ["PROGRAM"]], env=os.environ | settings, stdout=log, stderr=log)
        try:
            wait_for(is_up)
            yield log.name
        finally:
            server.terminate()
            server.wait()
