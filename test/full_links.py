#!/usr/bin/env python3
"""Dismisses a member who made as many links as they could, with the server's memory full."""
import os
import sys

sys.dont_write_bytecode = True
from service import Client, fill, open_matter, restart, sign_up, start


def expect_only_banks_link():
    outsider = Client()
    outsider.download(bank["link"])
    for link in links:
        outsider.call("GET", link, status=404)
    assert [it["id"] for it in Client(token).items(f"{matter}/recipients") if it["has_link"]] == [bank["id"]]


os.environ["STET_MEMORY"] = "64M"
server = start()
try:
    (token, matter), member = open_matter(), sign_up("bo")
    ann, bo, seat = Client(token), Client(member["token"]), f"{matter}/team/{member['id']}"
    bank = ann.post(f"{matter}/recipients", {"name": "Bank"})
    advice = ann.upload(matter, b"advice", name="a.txt", source="jo", pages=1)["id"]
    ann.withhold(matter, advice, "Legal advice")
    ann.call("PUT", seat, {"role": "accountant"})
    links = [bo.post(f"{matter}/recipients", {"name": "n" * 255})["link"] for _ in range(999)]

    fill(*open_matter("eve"))
    Client(token).call("DELETE", seat, status=204)
    Client(member["token"]).call("GET", f"{matter}/documents/{advice}/file", status=404)
    expect_only_banks_link()

    os.environ["STET_MEMORY"] = "256M"
    server = restart(server)
    Client(token).call("PUT", seat, {"role": "accountant"})
    expect_only_banks_link()
finally:
    server.kill()
