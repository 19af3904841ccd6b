"""Starts the built server for a script, and calls it as the page would.

This has no #! line, so `stet test --scripts` doesn't run it by itself.
"""
import contextlib
import http.client
import json
import os
import subprocess
import time

PASSWORD = "a-password"


class Client:
    """Keeps the cookie that it's sent, as a browser does."""

    def __init__(self):
        self.headers = {"content-type": "application/json"}

    def call(self, export, /, **arguments):
        connection = http.client.HTTPConnection("127.0.0.1", int(os.environ["PORT"]), timeout=30)
        # The page sends a key with each change, under which the server saves its reply.
        key = {"idempotency-key": os.urandom(16).hex()}
        connection.request("POST", f"/_calls/{export}", json.dumps(arguments), self.headers | key)
        reply = connection.getresponse()
        body = reply.read()
        connection.close()
        assert reply.status < 300, (export, reply.status, body)
        if cookies := reply.headers.get_all("set-cookie"):
            self.headers["cookie"] = "; ".join(cookie.split(";")[0] for cookie in cookies)
        return json.loads(body or "null")


@contextlib.contextmanager
def server_with_admin(email, **settings):
    """Runs the server until the block ends, and gives a client who is signed in as this admin."""
    environment = os.environ | settings | {"ADMIN_EMAIL": email, "ADMIN_PASSWORD": PASSWORD}
    with open("server.log", "a") as log:
        server = subprocess.Popen([os.environ["PROGRAM"]], env=environment, stdout=log, stderr=log)
    try:
        yield sign_in_once_started(email)
    finally:
        server.terminate()
        server.wait()


def sign_in_once_started(email):
    client = Client()
    for _ in range(300):
        with contextlib.suppress(ConnectionRefusedError):
            client.call("account/sign_in", email=email, password=PASSWORD)
            return client
        time.sleep(0.1)
    raise TimeoutError("the server didn't start")
