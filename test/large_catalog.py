#!/usr/bin/env python3
"""Gives the built server 2,000 of the longest openings, and searches with the most presses."""
import http.client
import json
import os
import random
import subprocess
import time

PIECE_COUNT = 2000
SCALE = ["C4", "D4", "E4", "F4", "G4", "A4", "B4", "C5"]
headers = {"content-type": "application/json"}


def call(name, **arguments):
    connection = http.client.HTTPConnection("127.0.0.1", int(os.environ["PORT"]), timeout=30)
    connection.request("POST", f"/_calls/{name}", json.dumps(arguments), headers)
    reply = connection.getresponse()
    body = reply.read()
    connection.close()
    assert reply.status < 300, (name, reply.status, body)
    if cookies := reply.headers.get_all("set-cookie"):
        headers["cookie"] = "; ".join(cookie.split(";")[0] for cookie in cookies)
    return json.loads(body or "null")


def sign_in_once_started():
    for _ in range(300):
        try:
            return call("account/sign_in", email="admin@example.com", password="a-password")
        except ConnectionRefusedError:
            time.sleep(0.1)
    raise TimeoutError("the server didn't start")


def search_large_catalog():
    random.seed(1)
    tunes = [random.choices(range(len(SCALE)), k=40) for _ in range(PIECE_COUNT)]
    for number, tune in enumerate(tunes, start=1):
        notes = " ".join(SCALE[degree] for degree in tune)
        call("pieces/add", details={"title": f"Study {number}", "composer": "Anon", "notes": notes})

    last = tunes[-1]
    meant = "".join("U" if b > a else "D" if b < a else "S" for a, b in zip(last, last[1:]))
    started = time.monotonic()
    results = call("finder/search", presses=(meant[:3] + meant[4:]).ljust(60, "U"), page=1)
    print(f"The search took {time.monotonic() - started:.3f} s.")
    assert results["found"][0]["entry"]["title"] == f"Study {PIECE_COUNT}"
    assert call("finder/search", presses="U", page=1)["total"] == PIECE_COUNT
    assert len(call("catalog/list")) == PIECE_COUNT


settings = {"ADMIN_EMAIL": "admin@example.com", "ADMIN_PASSWORD": "a-password"}
with open("server.log", "w") as log:
    server = subprocess.Popen([os.environ["PROGRAM"]], env=os.environ | settings, stdout=log, stderr=log)
try:
    sign_in_once_started()
    search_large_catalog()
finally:
    server.terminate()
    server.wait()
