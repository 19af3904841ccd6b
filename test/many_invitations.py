#!/usr/bin/env python3
"""An admin can't keep her place by sending so many invitations that ending them fails."""
import contextlib
import http.client
import json
import os
import subprocess
import time

INVITATION_COUNT = 5000
headers = {"content-type": "application/json"}


def call(export, **arguments):
    connection = http.client.HTTPConnection("127.0.0.1", int(os.environ["PORT"]), timeout=60)
    # The page sends a key with each change, under which the server saves its reply.
    key = {"idempotency-key": os.urandom(16).hex()}
    connection.request("POST", f"/_calls/{export}", json.dumps(arguments), headers | key)
    reply = connection.getresponse()
    body = reply.read()
    connection.close()
    assert reply.status < 300, (export, reply.status, body)
    if cookies := reply.headers.get_all("set-cookie"):
        headers["cookie"] = "; ".join(cookie.split(";")[0] for cookie in cookies)
    return json.loads(body or "null")


@contextlib.contextmanager
def signed_in_as_new_admin(email):
    """Starts the server. Nothing listens for its mail, so that stays queued."""
    settings = {
        "ADMIN_EMAIL": email,
        "ADMIN_PASSWORD": "a-password",
        "SMTP": "127.0.0.1:1",
        "MAIL_FROM": "app@example.com",
        "SITE_URL": "https://app.example",
    }
    headers.pop("cookie", None)
    with open("server.log", "a") as log:
        server = subprocess.Popen([os.environ["PROGRAM"]], env=os.environ | settings, stdout=log, stderr=log)
    try:
        for _ in range(300):
            with contextlib.suppress(ConnectionRefusedError):
                call("account/sign_in", email=email, password="a-password")
                break
            time.sleep(0.1)
        yield
    finally:
        server.terminate()
        server.wait()


with signed_in_as_new_admin("eve@example.com"):
    for number in range(INVITATION_COUNT):
        call("people/invite", name="𝄞" * 100, email=f"{number:e<60}@example.com", role="admin")

with signed_in_as_new_admin("owner@example.com"):
    eve = call("people/list")[0]
    started = time.monotonic()
    ended = call("people/set_disabled", id=eve["id"], is_disabled=True)
    print(f"Ending {len(ended)} invitations took {time.monotonic() - started:.2f} s.")
    assert len(ended) == INVITATION_COUNT
    left = [(person["email"], person["is_disabled"]) for person in call("people/list")]
    assert left == [("eve@example.com", True), ("owner@example.com", False)]
