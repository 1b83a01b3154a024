#!/usr/bin/env python3
"""Takes the largest file through the built server, from its upload to a recipient, across a kill."""
import hashlib
import sys
import time

sys.dont_write_bytecode = True
from service import Client, open_matter, start

MEBIBYTE = 1 << 20


def largest_file():
    for number in range(1024):
        yield bytes([number % 251]) * MEBIBYTE


def hash_of(chunks):
    digest = hashlib.sha256()
    for chunk in chunks:
        digest.update(chunk)
    return digest.hexdigest()


server = start()
try:
    token, matter = open_matter()
    too_large = Client(token)
    too_large.headers["content-length"] = str(1024 * MEBIBYTE + 1)
    too_large.upload(matter, None, 413, name="scan.pdf", source="jo", pages=1)

    ann = Client(token)
    scan = ann.upload(matter, largest_file(), name="scan.pdf", source="jo", pages=1_000_000)
    advice = ann.upload(matter, b"advice", name="advice.txt", source="jo", pages=2, parent=scan["id"])
    ann.withhold(matter, advice["id"], "Legal advice")
    ann.post(f"{matter}/sets")
    bank = ann.post(f"{matter}/recipients", {"name": "Bank"})
    ann.post(f"{matter}/recipients/{bank['id']}/handovers")

    server.kill()
    server.wait()
    server = start()

    outsider, folder = Client(), f"{bank['link']}/1"
    released, withheld = outsider.get(folder)["entries"]
    assert withheld["last_reference"] == "ACME-1000002"
    assert b"Reason: Legal advice" in outsider.download(f"{folder}/{withheld['file']}")
    download = outsider.open("GET", f"{folder}/{released['file']}")
    received = hash_of(iter(lambda: download.read(MEBIBYTE), b""))
    assert received == released["sha256"] == hash_of(largest_file())

    # A download that's under way is cut off once its bytes are withheld.
    download = outsider.open("GET", f"{folder}/{released['file']}")
    Client(token).withhold(matter, scan["id"], "Sent by mistake")
    time.sleep(3)
    try:
        size = sum(len(chunk) for chunk in iter(lambda: download.read(MEBIBYTE), b""))
        assert size < released["size"], "a recalled file was sent whole"
    except ConnectionResetError:
        pass

    server.terminate()
    assert server.wait(30) == 0, "the server didn't stop cleanly"
    assert bank["link"].split("/")[-1] not in open("server.log").read(), "a link was logged"
finally:
    server.kill()
