"""Makes each write that takes access away, with texts from short to the longest, and checks that it did."""
import json
import uuid

from service import Client, open_matter, sign_up

LONGEST_MARK = {"withheld": True, "reason": "r" * 500, "all_copies": True}


class Scene:
    """A new lead's matter, in which members and recipients have each kind of access."""

    def __init__(self, lead):
        self.token, self.matter = open_matter(lead)
        member, self.newcomer = sign_up(f"{lead}-member"), sign_up(f"{lead}-newcomer")
        seat = f"{self.matter}/team/{member['id']}"
        ann = Client(self.token)
        ann.call("PUT", seat, {"role": "reviewer"})
        advice, opinion = self.upload(b"advice", "n" * 255, "s" * 1000), self.upload(b"opinion", "a.txt", "jo")
        minutes, report = self.upload(b"minutes", "a.txt", "jo"), self.upload(b"report", "n" * 255, "s" * 1000)
        memos = {tenths: self.upload(f"memo {tenths}", "n" * 25 * tenths, "s" * 100 * tenths) for tenths in range(1, 10)}
        ann.post(f"{self.matter}/sets")
        (bank, bank_link), (court, court_link), (_, third_link) = (self.add_recipient() for _ in range(3))

        # Two originals are recalled, and go out again as redacted copies. One is then released.
        for document in minutes, report:
            ann.call("PUT", f"{document}/mark", {"withheld": True, "reason": "Legal advice"})
            ann.redact(document, b"XXXX", name="a.pdf", pages=1)
        ann.post(f"{bank}/handovers")
        ann.call("PUT", f"{report}/mark", {"withheld": False})
        assert Client().get(f"{bank_link}/1")["entries"][2]["status"] == "recalled"
        minutes_copy, report_copy = (f"{bank_link}/2/ACME-00000{page}-redacted.pdf" for page in (3, 4))
        assert Client().download(minutes_copy) == Client().download(report_copy) == b"XXXX"

        def gone(path):
            Client().download(path)  # It's there until then.
            return None, "GET", path, 404

        # Each write, and then a caller, a request and the refusal that it has to get afterward.
        short_mark = {"withheld": True, "reason": "r" * 100}
        self.cases = [
            (("PUT", f"{advice}/mark", LONGEST_MARK), gone(f"{bank_link}/1/ACME-000001")),
            (("PUT", f"{opinion}/mark", short_mark), gone(f"{bank_link}/1/ACME-000002.txt")),
            (("DELETE", f"{minutes}/redacted"), gone(minutes_copy)),
            (("PUT", f"{report}/mark", LONGEST_MARK), gone(report_copy)),
            (("POST", f"{bank}/link"), gone(bank_link)),
            (("DELETE", f"{court}/link"), gone(court_link)),
            (("PUT", seat, {"role": "accountant"}), (member["token"], "POST", f"{self.matter}/sets", 403)),
            (("DELETE", seat), (member["token"], "GET", self.matter, 404)),
        ]
        for page, (tenths, memo) in enumerate(memos.items(), 5):
            mark = {"withheld": True, "reason": "r" * 50 * tenths}
            self.cases.append((("PUT", f"{memo}/mark", mark), gone(f"{third_link}/1/ACME-{page:06}")))

    def upload(self, contents, name, source):
        document = Client(self.token).upload(self.matter, contents, name=name, source=source, pages=1)
        return f"{self.matter}/documents/{document['id']}"

    def add_recipient(self):
        recipient = Client(self.token).post(f"{self.matter}/recipients", {"name": "n" * 255})
        path = f"{self.matter}/recipients/{recipient['id']}"
        Client(self.token).post(f"{path}/handovers")
        return path, recipient["link"]

    def use_keys(self, count):
        lead = Client(self.token)
        for _ in range(count):
            lead.headers["idempotency-key"] = str(uuid.uuid4())
            lead.call("PUT", self.matter, {"company": "Acme Ltd", "prefix": "ACME"})

    def take_access_away(self, has_keys, keeps_keys=False, before_each=lambda: None):
        """Yields a line for each thing that goes wrong. With `keeps_keys`, each key has to be remembered."""
        for write, (caller, method, path, refusal) in self.cases:
            before_each()
            key = str(uuid.uuid4()) if has_keys else None
            if (status := Client(self.token, key).send(*write).status) >= 300:
                yield f"{write[0]} {write[1]} got {status}"
            elif keeps_keys and not self.remembers(key):
                yield f"{write[0]} {write[1]} forgot its key"
            if (status := Client(caller).send(method, path).status) != refusal:
                yield f"{method} {path} got {status} and not {refusal}"

    def remembers(self, key):
        other_request = Client(self.token, key).send("DELETE", f"{self.matter}/documents/nothing")
        return json.load(other_request)["error"] == "key_reused"

    def try_adding_member(self):
        """This has a new key, and the route of a change of role, but takes nothing away. Returns the status."""
        seat = f"{self.matter}/team/{self.newcomer['id']}"
        return Client(self.token, str(uuid.uuid4())).send("PUT", seat, {"role": "reviewer"}).status
