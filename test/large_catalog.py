#!/usr/bin/env python3
"""Gives the built server 2,000 pieces of six of the longest themes, and searches with the most presses."""
import http.client
import json
import os
import random
import subprocess
import time

PIECE_COUNT = 2000
SCALE = ["C4", "D4", "E4", "F4", "G4", "A4", "B4", "C5"]
headers = {"content-type": "application/json"}


def call(name, **arguments):
    connection = http.client.HTTPConnection("127.0.0.1", int(os.environ["PORT"]), timeout=30)
    connection.request("POST", f"/_calls/{name}", json.dumps(arguments), headers)
    reply = connection.getresponse()
    body = reply.read()
    connection.close()
    assert reply.status < 300, (name, reply.status, body)
    if cookies := reply.headers.get_all("set-cookie"):
        headers["cookie"] = "; ".join(cookie.split(";")[0] for cookie in cookies)
    return json.loads(body or "null")


def sign_in_once_started():
    for _ in range(300):
        try:
            return call("account/sign_in", email="admin@example.com", password="a-password")
        except ConnectionRefusedError:
            time.sleep(0.1)
    raise TimeoutError("the server didn't start")


def notes_for(tune):
    return " ".join(SCALE[degree] for degree in tune)


def presses_for(tune):
    return "".join("U" if b > a else "D" if b < a else "S" for a, b in zip(tune, tune[1:]))


def timed_search(presses, page, group):
    """Takes the quickest of three tries, since the gate runs other tests at the same time."""
    times = []
    for _ in range(3):
        started = time.monotonic()
        results = call("finder/search", presses=presses, page=page, group=group)
        times.append(time.monotonic() - started)
    print(f"The search took {min(times):.3f} to {max(times):.3f} s.")
    assert min(times) < 0.5
    return results


def best_result(presses):
    best = timed_search(presses.ljust(60, "U"), 1, "likely")["found"][0]
    return best["entry"]["title"], best["theme"], best["start"]


def search_large_catalog():
    random.seed(1)
    for number in range(1, PIECE_COUNT + 1):
        tunes = [random.choices(range(len(SCALE)), k=40) for _ in range(6)]
        details = {"title": f"Study {number}", "composer": "Anon", "notes": notes_for(tunes[0])}
        piece_id = call("pieces/add", details=details)
        for part, tune in enumerate(tunes[1:], start=2):
            call("themes/add", piece_id=piece_id, details={"name": f"Part {part}", "notes": notes_for(tune)})

    for theme, start in [(0, 0), (5, 9)]:
        meant = presses_for(tunes[theme][start:])
        assert best_result(meant[:12] + meant[13:]) == (f"Study {PIECE_COUNT}", theme, start)

    # A dozen right presses leave over a hundred long shots, and the last can still be reached.
    presses = presses_for(tunes[0])[:12]
    likely, last = timed_search(presses, 1, "likely"), timed_search(presses, PIECE_COUNT, "long_shots")
    print(f"{likely['total']} could be it, and {last['total']} are long shots.")
    assert last["total"] == likely["long_shot_count"] > 100
    assert last["found"][-1]["rank"] == likely["total"] + last["total"]
    assert call("finder/search", presses="U", page=1)["total"] == PIECE_COUNT
    assert len(call("catalog/list")) == PIECE_COUNT


settings = {"ADMIN_EMAIL": "admin@example.com", "ADMIN_PASSWORD": "a-password"}
with open("server.log", "w") as log:
    server = subprocess.Popen([os.environ["PROGRAM"]], env=os.environ | settings, stdout=log, stderr=log)
try:
    sign_in_once_started()
    search_large_catalog()
finally:
    server.terminate()
    server.wait()
