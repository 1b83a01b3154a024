#!/usr/bin/env python3
"""Takes a caller's access away while they're slowly reading a long reply, which has to break off."""
import http.client
import sys
import time

sys.dont_write_bytecode = True
from service import Client, open_matter, sign_up, start


def arrives_whole(reply):
    try:
        reply.read()
        return True
    except (ConnectionResetError, http.client.IncompleteRead):
        return False


server = start()
try:
    token, matter = open_matter()
    ann, bo = Client(token), sign_up("bo")
    advice = ann.upload(matter, bytes(64 << 20), name="advice.pdf", source="jo", pages=1)
    ann.withhold(matter, advice["id"], "Legal advice")
    ann.open("PUT", f"{matter}/team/{bo['id']}", {"role": "reviewer"}).read()

    download = Client(bo["token"]).open("GET", f"{matter}/documents/{advice['id']}/file")
    ann.open("DELETE", f"{matter}/team/{bo['id']}", status=204).read()
    time.sleep(3)
    assert not arrives_whole(download), "a dismissed member was sent a whole file"
finally:
    server.kill()
