#!/usr/bin/env python3
"""Tries the built server on real sockets and files.

It runs in an empty folder, with the program's path in PROGRAM and a free port in PORT.
"""
import http.client
import json
import os
import subprocess


def start():
    settings = {"EDITOR_NAME": "elena", "EDITOR_PASSWORD": "a long password"}
    server = subprocess.Popen(
        [os.environ["PROGRAM"]], env=os.environ | settings, stdout=subprocess.PIPE
    )
    assert server.stdout.readline(), "the server didn't start"
    return server


class Client:
    def __init__(self, token=None):
        self.connection = http.client.HTTPConnection("127.0.0.1", int(os.environ["PORT"]))
        self.headers = {"content-type": "application/json"}
        if token:
            self.headers["authorization"] = f"Bearer {token}"

    def call(self, method, path, body=None, status=200):
        self.connection.request(method, path, body and json.dumps(body).encode(), self.headers)
        reply = self.connection.getresponse()
        text = reply.read()
        assert reply.status == status, (method, path, reply.status, text)
        return json.loads(text)


server = start()
try:
    login = {"name": "elena", "password": "a long password"}
    token = Client().call("POST", "/login", login)["token"]
    city = Client(token).call("PUT", "/cities/puebla", {"name": "Puebla"})

    # The city is really on the disk.
    server.kill()
    server.wait()
    server = start()
    assert Client().call("GET", "/cities")["items"] == [city]

    server.terminate()
    assert server.wait(10) == 0, "the server didn't stop cleanly"
finally:
    server.kill()
