#!/usr/bin/env -S python3 -B
"""Takes access away with new idempotency keys, and repeats old ones, with the server's memory full."""
from service import Client, Matter, Server


def upload_with_key(matter, number):
    return matter.with_key(f"upload-{number}").upload(str(number))


def main(server):
    # Ann has used 1,000 keys.
    busy = Matter.open("ann")
    bo = busy.add_member("bo", "reviewer")
    documents = [upload_with_key(busy, number) for number in range(1_000)]
    busy.close_set()
    bank = busy.hand_over_to_new()

    # Cy has used one, on a document whose texts make a mark's reply too long for the reserve.
    quiet = Matter.open("cy")
    letter = quiet.upload(b"letter", name="n" * 56 + ".txt", source="s" * 150)
    quiet.close_set()
    letter_file = f"{quiet.hand_over_to_new()['link']}/1/ACME-000001.txt"
    first_answer = quiet.with_key("K").mark(letter, "Legal advice")
    quiet.mark(letter, None)

    Matter.open("eve").fill_server()

    busy.with_key("mark").mark(documents[0], "Legal advice")
    Client().call("GET", f"{bank['link']}/1/ACME-000001.txt", status=404)
    new_link = busy.with_key("link").replace_link(bank)
    Client().call("GET", bank["link"], status=404)
    Client().call("GET", new_link)
    busy.with_key("role").set_role(bo, "accountant")
    assert [seat["role"] for seat in busy.items("team")] == ["lead", "accountant"]

    assert upload_with_key(busy, 999)["id"] == documents[-1]["id"]
    assert [it["id"] for it in busy.items("documents")] == [it["id"] for it in documents]

    assert quiet.with_key("K").mark(letter, "Legal advice") == first_answer
    assert Client().download(letter_file) == b"letter"
    quiet.with_key("new").mark(letter, "r" * 200)
    Client().call("GET", letter_file, status=404)
    server.restart()
    Client().call("GET", letter_file, status=404)


with Server(STET_MEMORY="64M") as running:
    main(running)
