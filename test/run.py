#!/usr/bin/env python3
"""Runs the built server, for what a simulation can't show: real sockets, files and sizes."""
import http.client
import json
import os
import subprocess


def start():
    server = subprocess.Popen([os.environ["PROGRAM"]], stdout=subprocess.PIPE, stderr=open("log", "a"))
    assert server.stdout.readline(), "the server didn't start"
    return server


class Client:
    def __init__(self, token=None):
        self.connection = http.client.HTTPConnection("127.0.0.1", int(os.environ["PORT"]), timeout=120)
        self.headers = {"authorization": f"Bearer {token}"} if token else {}

    def send(self, method, path, body=None, status=200):
        headers = dict(self.headers)
        if isinstance(body, dict):
            body, headers["content-type"] = json.dumps(body), "application/json"
        self.connection.request(method, path, body, headers)
        response = self.connection.getresponse()
        content = response.read()
        assert response.status == status, (method, path, response.status, content[:300])
        return content

    def get(self, path):
        return json.loads(self.send("GET", path))

    def post(self, path, body, status=201):
        return json.loads(self.send("POST", path, body, status))


server = start()
try:
    token = Client().post("/join", {"name": "ann", "password": "a long password"}, 200)["token"]
    Client(token).post("/matters", {"company": "Acme Ltd", "prefix": "ACME"})
    server.terminate()
    assert server.wait(30) == 0, "the server didn't stop cleanly"
finally:
    server.kill()
