#!/usr/bin/env python3
"""An admin can't keep her place by sending so many invitations that ending them fails."""
import time

from built_server import server_with_admin

INVITATION_COUNT = 5000

# Nothing listens for the mail, so it stays queued.
MAIL = {"SMTP": "127.0.0.1:1", "MAIL_FROM": "app@example.com", "SITE_URL": "https://app.example"}

with server_with_admin("eve@example.com", **MAIL) as eve:
    for number in range(INVITATION_COUNT):
        eve.call("people/invite", name="𝄞" * 100, email=f"{number:e<60}@example.com", role="admin")

with server_with_admin("owner@example.com", **MAIL) as owner:
    eve_id = owner.call("people/list")[0]["id"]
    started = time.monotonic()
    ended = owner.call("people/set_disabled", id=eve_id, is_disabled=True)
    print(f"Ending {len(ended)} invitations took {time.monotonic() - started:.2f} s.")
    assert len(ended) == INVITATION_COUNT
    left = [(person["email"], person["is_disabled"]) for person in owner.call("people/list")]
    assert left == [("eve@example.com", True), ("owner@example.com", False)]
