#!/usr/bin/env python3
"""Takes access away with new idempotency keys, and repeats old ones, with the server's memory full."""
import os
import sys

sys.dont_write_bytecode = True
from service import Client, fill, open_matter, restart, sign_up, start

ADVICE = {"withheld": True, "reason": "Legal advice"}


def hand_over(token, matter):
    lead = Client(token)
    lead.post(f"{matter}/sets")
    bank = lead.post(f"{matter}/recipients", {"name": "Bank"})
    lead.post(f"{matter}/recipients/{bank['id']}/handovers")
    return bank


def upload_with_key(number):
    return Client(ann, f"upload-{number}").upload(busy, str(number), name="a.txt", source="jo", pages=1)["id"]


os.environ["STET_MEMORY"] = "64M"
server = start()
try:
    # Ann has used 1,000 keys.
    (ann, busy), bo = open_matter("ann"), sign_up("bo")
    Client(ann).call("PUT", f"{busy}/team/{bo['id']}", {"role": "reviewer"})
    ids = [upload_with_key(number) for number in range(1_000)]
    bank = hand_over(ann, busy)

    # Cy has used one, on a document whose texts make a mark's reply too long for the reserve.
    cy, quiet = open_matter("cy")
    letter = Client(cy).upload(quiet, b"letter", name="n" * 56 + ".txt", source="s" * 150, pages=1)
    letter_mark = f"{quiet}/documents/{letter['id']}/mark"
    letter_file = f"{hand_over(cy, quiet)['link']}/1/ACME-000001.txt"
    first_answer = Client(cy, "K").call("PUT", letter_mark, ADVICE)
    Client(cy).call("PUT", letter_mark, {"withheld": False})

    fill(*open_matter("eve"))

    Client(ann, "mark").call("PUT", f"{busy}/documents/{ids[0]}/mark", ADVICE)
    Client().call("GET", f"{bank['link']}/1/ACME-000001.txt", status=404)
    replaced = Client(ann, "link").post(f"{busy}/recipients/{bank['id']}/link")
    Client().call("GET", bank["link"], status=404)
    Client().call("GET", replaced["link"])
    Client(ann, "role").call("PUT", f"{busy}/team/{bo['id']}", {"role": "accountant"})
    assert [seat["role"] for seat in Client(ann).get(f"{busy}/team")["items"]] == ["lead", "accountant"]

    assert upload_with_key(999) == ids[-1]
    assert [document["id"] for document in Client(ann).items(f"{busy}/documents")] == ids

    assert Client(cy, "K").call("PUT", letter_mark, ADVICE) == first_answer
    assert Client().download(letter_file) == b"letter"
    Client(cy, "new").call("PUT", letter_mark, {"withheld": True, "reason": "r" * 200})
    Client().call("GET", letter_file, status=404)
    server = restart(server)
    Client().call("GET", letter_file, status=404)
finally:
    server.kill()
