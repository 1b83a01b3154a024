#!/usr/bin/env python3
"""Has a stranger fill the server's memory. A reviewer still has to be able to recall a file."""
import itertools
import os
import sys

sys.dont_write_bytecode = True
from service import Client, open_matter, start


def fill(token, matter):
    """Uploads files until the server has no room for another."""
    stranger, path = Client(token), f"{matter}/documents?name={'n' * 255}&source={'s' * 1000}&pages=1"
    for number in itertools.count():
        reply = stranger.send("POST", path, str(number))
        body = reply.read()
        if reply.status != 201:
            assert reply.status == 507, body
            return


os.environ["STET_MEMORY"] = "64M"
server = start()
try:
    token, matter = open_matter()
    ann = Client(token)
    advice = ann.upload(matter, b"advice", name="advice.txt", source="jo", pages=1)
    ann.post(f"{matter}/sets")
    bank = ann.post(f"{matter}/recipients", {"name": "Bank"})
    ann.post(f"{matter}/recipients/{bank['id']}/handovers")

    fill(*open_matter("eve"))
    Client(token).withhold(matter, advice["id"], "r" * 500)
    Client().call("GET", f"{bank['link']}/1/ACME-000001.txt", status=404)
finally:
    server.kill()
