"""Starts and calls the built server, for the scripts in test/ and slow/."""
import http.client
import itertools
import json
import os
import subprocess
from concurrent.futures import ThreadPoolExecutor
from urllib.parse import urlencode

MEBIBYTE = 1 << 20


class Server:
    """Runs the program for the length of a `with` block. `settings` are environment variables."""

    def __init__(self, **settings):
        self.settings = settings

    def __enter__(self):
        with open("server.log", "a") as log:
            environment = {**os.environ, **self.settings}
            self.process = subprocess.Popen([os.environ["PROGRAM"]], env=environment, stdout=subprocess.PIPE, stderr=log)
        assert self.process.stdout.readline(), "the server didn't start"
        return self

    def __exit__(self, *_):
        self.process.kill()
        self.process.wait()

    def restart(self, **settings):
        """Kills the program, and starts it again on the same data."""
        self.__exit__()
        self.settings.update(settings)
        self.__enter__()


def with_status(response, status, *request):
    assert response.status == status, (*request, response.status, response.read(300))
    return response


class Client:
    def __init__(self, token=None, key=None):
        self.connection = http.client.HTTPConnection("127.0.0.1", int(os.environ["PORT"]), timeout=120)
        self.headers = {"authorization": f"Bearer {token}"} if token else {}
        if key:
            self.headers["idempotency-key"] = key

    def send(self, method, path, body=None):
        headers = dict(self.headers)
        if isinstance(body, dict):
            body, headers["content-type"] = json.dumps(body), "application/json"
        self.connection.request(method, path, body, headers)
        return self.connection.getresponse()

    def open(self, method, path, body=None, status=200):
        return with_status(self.send(method, path, body), status, method, path)

    def call(self, method, path, body=None, status=200):
        return self.open(method, path, body, status).read()

    def download(self, path):
        return self.call("GET", path)

    def get(self, path):
        return json.loads(self.download(path))

    def items(self, path):
        """Yields the items on every page of a list."""
        cursor = ""
        while cursor is not None:
            page = self.get(f"{path}?{urlencode({'from': cursor})}")
            yield from page["items"]
            cursor = page["next"]

    def post(self, path, body=None, status=201):
        return json.load(self.open("POST", path, body, status))


def arrives_whole(reply):
    try:
        reply.read()
        return True
    except (ConnectionResetError, http.client.IncompleteRead):
        return False


def sign_up(name):
    """Returns the new member's `id` and `token`."""
    return Client().post("/join", {"name": name, "password": "a long password"}, 200)


def in_parallel(work, inputs):
    with ThreadPoolExecutor(10) as pool:
        return list(pool.map(work, inputs))


def mark_body(reason, **fields):
    """A mark that withholds for that reason, or releases if it's None."""
    return {"withheld": False, **fields} if reason is None else {"withheld": True, "reason": reason, **fields}


class Matter:
    """A matter, as one member works on it. A document or a recipient is the server's reply, plus its `path`.

    Each call has a connection of its own, so a Matter can be shared by threads and outlasts a restart.
    """

    def __init__(self, token, path, key=None, kept_client=None):
        self.token, self.path, self.key, self.kept_client = token, path, key, kept_client

    @staticmethod
    def open(lead="ann"):
        """Signs up a new member, who opens a matter."""
        return Matter.open_as(sign_up(lead)["token"], "Acme Ltd", "ACME")

    @staticmethod
    def open_as(token, company, prefix):
        opened = Client(token).post("/matters", {"company": company, "prefix": prefix})
        return Matter(token, f"/matters/{opened['id']}")

    def as_member(self, member):
        return Matter(member["token"], self.path)

    def with_key(self, key):
        return Matter(self.token, self.path, key)

    def on_one_connection(self):
        """This is for thousands of calls from one thread."""
        return Matter(self.token, self.path, self.key, self.client())

    def client(self):
        return self.kept_client or Client(self.token, self.key)

    def get(self, path):
        return self.client().get(f"{self.path}/{path}")

    def items(self, path):
        return list(self.client().items(f"{self.path}/{path}"))

    def correct(self, company, prefix):
        self.client().call("PUT", self.path, {"company": company, "prefix": prefix})

    def seat(self, member):
        return f"{self.path}/team/{member['id']}"

    def set_role(self, member, role, status=200):
        self.client().call("PUT", self.seat(member), {"role": role}, status)

    def add_member(self, name, role):
        member = sign_up(name)
        self.set_role(member, role)
        return member

    def dismiss(self, member):
        self.client().call("DELETE", self.seat(member), status=204)

    def upload(self, contents, status=201, name="a.txt", source="jo", pages=1, **fields):
        query = urlencode({"name": name, "source": source, "pages": pages, **fields})
        reply = self.client().post(f"{self.path}/documents?{query}", contents, status)
        return {**reply, "path": f"{self.path}/documents/{reply['id']}"} if status == 201 else reply

    def reread(self, document):
        return self.client().get(document["path"])

    def send_mark(self, document, reason, **fields):
        """Returns the response, whatever its status."""
        return self.client().send("PUT", f"{document['path']}/mark", mark_body(reason, **fields))

    def mark(self, document, reason, status=200, **fields):
        """Returns the reply's bytes."""
        return with_status(self.send_mark(document, reason, **fields), status, "mark", document["path"]).read()

    def withhold_all_copies(self, document, reason):
        while json.loads(self.mark(document, reason, all_copies=True))["copies_left"]:
            pass

    def redact(self, document, contents, status=200, name="minutes.pdf", pages=1):
        path = f"{document['path']}/redacted?{urlencode({'name': name, 'pages': pages})}"
        return json.load(self.client().open("PUT", path, contents, status))

    def withdraw(self, document, body=None, status=204):
        self.client().call("DELETE", f"{document['path']}/redacted", body, status)

    def close_set(self, status=201):
        return self.client().post(f"{self.path}/sets", status=status)

    def add_recipient(self, name="Bank"):
        reply = self.client().post(f"{self.path}/recipients", {"name": name})
        return {**reply, "path": f"{self.path}/recipients/{reply['id']}"}

    def replace_link(self, recipient):
        return self.client().post(f"{recipient['path']}/link")["link"]

    def revoke_link(self, recipient):
        self.client().call("DELETE", f"{recipient['path']}/link", status=204)

    def hand_over(self, recipient, status=201):
        return self.client().post(f"{recipient['path']}/handovers", status=status)

    def hand_over_to_new(self, name="Bank"):
        """Adds a recipient, gives them their first handover, and returns them."""
        recipient = self.add_recipient(name)
        self.hand_over(recipient)
        return recipient

    def announcing(self, size):
        """The next call says that its body has that many bytes, and needn't send them."""
        matter = self.on_one_connection()
        matter.kept_client.headers["content-length"] = str(size)
        return matter

    def fill_server(self):
        """Uploads files until the server has no room for another."""
        client, path = self.client(), f"{self.path}/documents?name={'n' * 255}&source={'s' * 1000}&pages=1"
        for number in itertools.count():
            reply = client.send("POST", path, str(number))
            body = reply.read()
            if reply.status != 201:
                assert reply.status == 507, body
                return
