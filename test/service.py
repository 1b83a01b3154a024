"""Starts and calls the built server, for the scripts in test/ and slow/."""
import http.client
import itertools
import json
import os
import subprocess
from urllib.parse import urlencode


def start():
    with open("server.log", "a") as log:
        server = subprocess.Popen([os.environ["PROGRAM"]], stdout=subprocess.PIPE, stderr=log)
    assert server.stdout.readline(), "the server didn't start"
    return server


def restart(server):
    server.kill()
    server.wait()
    return start()


class Client:
    def __init__(self, token=None, key=None):
        self.connection = http.client.HTTPConnection("127.0.0.1", int(os.environ["PORT"]), timeout=120)
        self.headers = {"authorization": f"Bearer {token}"} if token else {}
        if key:
            self.headers["idempotency-key"] = key

    def send(self, method, path, body=None):
        headers = dict(self.headers)
        if isinstance(body, dict):
            body, headers["content-type"] = json.dumps(body), "application/json"
        self.connection.request(method, path, body, headers)
        return self.connection.getresponse()

    def open(self, method, path, body=None, status=200):
        response = self.send(method, path, body)
        assert response.status == status, (method, path, response.status, response.read(300))
        return response

    def call(self, method, path, body=None, status=200):
        return self.open(method, path, body, status).read()

    def download(self, path):
        return self.call("GET", path)

    def get(self, path):
        return json.loads(self.download(path))

    def items(self, path):
        """Yields the items on every page of a list."""
        cursor = ""
        while cursor is not None:
            page = self.get(f"{path}?{urlencode({'from': cursor})}")
            yield from page["items"]
            cursor = page["next"]

    def post(self, path, body=None, status=201):
        return json.load(self.open("POST", path, body, status))

    def upload(self, matter, contents, status=201, **fields):
        return self.post(f"{matter}/documents?{urlencode(fields)}", contents, status)

    def withhold(self, matter, document, reason):
        """Withholds every copy of the document."""
        mark = {"withheld": True, "reason": reason, "all_copies": True}
        while json.load(self.open("PUT", f"{matter}/documents/{document}/mark", mark))["copies_left"]:
            pass

    def redact(self, document, contents, status=200, **fields):
        """`document` is the original's path."""
        return json.load(self.open("PUT", f"{document}/redacted?{urlencode(fields)}", contents, status))


def arrives_whole(reply):
    try:
        reply.read()
        return True
    except (ConnectionResetError, http.client.IncompleteRead):
        return False


def sign_up(name):
    """Returns the new member's `id` and `token`."""
    return Client().post("/join", {"name": name, "password": "a long password"}, 200)


def open_matter(lead="ann"):
    """Returns a new member's token, and the path of a matter that they lead."""
    token = sign_up(lead)["token"]
    matter = Client(token).post("/matters", {"company": "Acme Ltd", "prefix": "ACME"})
    return token, f"/matters/{matter['id']}"


def fill(token, matter):
    """Uploads files until the server has no room for another."""
    stranger, path = Client(token), f"{matter}/documents?name={'n' * 255}&source={'s' * 1000}&pages=1"
    for number in itertools.count():
        reply = stranger.send("POST", path, str(number))
        body = reply.read()
        if reply.status != 201:
            assert reply.status == 507, body
            return
