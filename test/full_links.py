#!/usr/bin/env -S python3 -B
"""Dismisses a member who made as many links as they could, with the server's memory full."""
from service import Client, Matter, Server


def expect_only_link(matter, kept, ended):
    outsider = Client()
    outsider.download(kept["link"])
    for recipient in ended:
        outsider.call("GET", recipient["link"], status=404)
    assert [it["id"] for it in matter.items("recipients") if it["has_link"]] == [kept["id"]]


def main(server):
    matter = Matter.open()
    bank = matter.add_recipient()
    advice = matter.upload(b"advice")
    matter.withhold_all_copies(advice, "Legal advice")
    bo = matter.add_member("bo", "accountant")
    as_bo = matter.as_member(bo).on_one_connection()
    others = [as_bo.add_recipient("n" * 255) for _ in range(999)]

    Matter.open("eve").fill_server()
    matter.dismiss(bo)
    Client(bo["token"]).call("GET", f"{advice['path']}/file", status=404)
    expect_only_link(matter, bank, others)

    server.restart(STET_MEMORY="256M")
    matter.set_role(bo, "accountant")
    expect_only_link(matter, bank, others)


with Server(STET_MEMORY="64M") as running:
    main(running)
