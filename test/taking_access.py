"""Makes each write that takes access away, with texts from short to the longest, and checks that it did."""
import json
import uuid

from service import Client, Matter, mark_body, sign_up

LONGEST_REASON = "r" * 500
LONGEST_TEXTS = {"name": "n" * 255, "source": "s" * 1000}


def new_key():
    return str(uuid.uuid4())


def marking(document, reason, **fields):
    return "PUT", f"{document['path']}/mark", mark_body(reason, **fields)


def gone(path):
    Client().download(path)  # It's there until then.
    return None, "GET", path, 404


class Scene:
    """A new lead's matter, in which members and recipients have each kind of access."""

    def __init__(self, lead):
        self.matter = matter = Matter.open(lead)
        member, self.newcomer = matter.add_member(f"{lead}-member", "reviewer"), sign_up(f"{lead}-newcomer")
        advice, opinion = matter.upload(b"advice", **LONGEST_TEXTS), matter.upload(b"opinion")
        minutes, report = matter.upload(b"minutes"), matter.upload(b"report", **LONGEST_TEXTS)
        memos = {
            tenths: matter.upload(f"memo {tenths}", name="n" * 25 * tenths, source="s" * 100 * tenths)
            for tenths in range(1, 10)
        }
        matter.close_set()
        bank, court, third = (matter.hand_over_to_new("n" * 255) for _ in range(3))

        # Two originals are recalled, and go out again as redacted copies. One is then released.
        for document in minutes, report:
            matter.mark(document, "Legal advice")
            matter.redact(document, b"XXXX", name="a.pdf")
        matter.hand_over(bank)
        matter.mark(report, None)
        assert Client().get(f"{bank['link']}/1")["entries"][2]["status"] == "recalled"
        redacted_minutes, redacted_report = (f"{bank['link']}/2/ACME-00000{page}-redacted.pdf" for page in (3, 4))
        assert Client().download(redacted_minutes) == Client().download(redacted_report) == b"XXXX"

        # Each write, and then a caller, a request and the refusal that it has to get afterward.
        seat = matter.seat(member)
        self.cases = [
            (marking(advice, LONGEST_REASON, all_copies=True), gone(f"{bank['link']}/1/ACME-000001")),
            (marking(opinion, "r" * 100), gone(f"{bank['link']}/1/ACME-000002.txt")),
            (("DELETE", f"{minutes['path']}/redacted"), gone(redacted_minutes)),
            (marking(report, LONGEST_REASON, all_copies=True), gone(redacted_report)),
            (("POST", f"{bank['path']}/link"), gone(bank["link"])),
            (("DELETE", f"{court['path']}/link"), gone(court["link"])),
            (("PUT", seat, {"role": "accountant"}), (member["token"], "POST", f"{matter.path}/sets", 403)),
            (("DELETE", seat), (member["token"], "GET", matter.path, 404)),
        ]
        for page, (tenths, memo) in enumerate(memos.items(), 5):
            self.cases.append((marking(memo, "r" * 50 * tenths), gone(f"{third['link']}/1/ACME-{page:06}")))

    def use_keys(self, count):
        matter = self.matter.on_one_connection()
        for _ in range(count):
            matter.client().headers["idempotency-key"] = new_key()
            matter.correct("Acme Ltd", "ACME")

    def take_access_away(self, has_keys, keeps_keys=False, before_each=lambda: None):
        """Yields a line for each thing that goes wrong. With `keeps_keys`, each key has to be remembered."""
        for write, (caller, method, path, refusal) in self.cases:
            before_each()
            key = new_key() if has_keys else None
            if (status := self.matter.with_key(key).client().send(*write).status) >= 300:
                yield f"{write[0]} {write[1]} got {status}"
            elif keeps_keys and not self.remembers(key):
                yield f"{write[0]} {write[1]} forgot its key"
            if (status := Client(caller).send(method, path).status) != refusal:
                yield f"{method} {path} got {status} and not {refusal}"

    def remembers(self, key):
        other_request = self.matter.with_key(key).client().send("DELETE", f"{self.matter.path}/documents/nothing")
        return json.load(other_request)["error"] == "key_reused"

    def expect_new_member_refused(self, status):
        """This has a new key, and the route of a change of role, but takes nothing away."""
        self.matter.with_key(new_key()).set_role(self.newcomer, "reviewer", status)
