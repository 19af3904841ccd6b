#!/usr/bin/env python3
"""Gives the built server 2,000 pieces of six of the longest themes, and searches with the most presses."""
import random
import time

from built_server import server_with_admin

PIECE_COUNT = 2000
SCALE = ["C4", "D4", "E4", "F4", "G4", "A4", "B4", "C5"]


def notes_for(tune):
    return " ".join(SCALE[degree] for degree in tune)


def presses_for(tune):
    return "".join("U" if b > a else "D" if b < a else "S" for a, b in zip(tune, tune[1:]))


def timed_search(seller, presses, page, group):
    """Takes the quickest of three tries, since the gate runs other tests at the same time."""
    times = []
    for _ in range(3):
        started = time.monotonic()
        results = seller.call("finder/search", presses=presses, page=page, group=group)
        times.append(time.monotonic() - started)
    print(f"The search took {min(times):.3f} to {max(times):.3f} s.")
    assert min(times) < 0.5
    return results


def best_result(seller, presses):
    best = timed_search(seller, presses.ljust(60, "U"), 1, "likely")["found"][0]
    return best["entry"]["title"], best["theme"], best["start"]


def search_large_catalog(seller):
    random.seed(1)
    for number in range(1, PIECE_COUNT + 1):
        tunes = [random.choices(range(len(SCALE)), k=40) for _ in range(6)]
        details = {"title": f"Study {number}", "composer": "Anon", "notes": notes_for(tunes[0])}
        piece_id = seller.call("pieces/add", details=details)
        for part, tune in enumerate(tunes[1:], start=2):
            seller.call("themes/add", piece_id=piece_id, details={"name": f"Part {part}", "notes": notes_for(tune)})

    for theme, start in [(0, 0), (5, 9)]:
        meant = presses_for(tunes[theme][start:])
        assert best_result(seller, meant[:12] + meant[13:]) == (f"Study {PIECE_COUNT}", theme, start)

    # A dozen right presses leave over a hundred long shots, and the last can still be reached.
    presses = presses_for(tunes[0])[:12]
    likely = timed_search(seller, presses, 1, "likely")
    last = timed_search(seller, presses, PIECE_COUNT, "long_shots")
    print(f"{likely['total']} could be it, and {last['total']} are long shots.")
    assert last["total"] == likely["long_shot_count"] > 100
    assert last["found"][-1]["rank"] == likely["total"] + last["total"]
    assert seller.call("finder/search", presses="U", page=1)["total"] == PIECE_COUNT
    assert len(seller.call("catalog/list")) == PIECE_COUNT


with server_with_admin("admin@example.com") as admin:
    search_large_catalog(admin)
