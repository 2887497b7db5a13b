#!/usr/bin/env python3
"""Sends the built server the largest inputs that its limits allow, and kills it along the way.

The program's path is in PROGRAM, and its port and address are in PORT and URL.
"""
import json
import math
import os
import subprocess
import time
import urllib.error
import urllib.parse
import urllib.request

token = ""


def start():
    server = subprocess.Popen([os.environ["PROGRAM"]], stdout=subprocess.PIPE)
    assert server.stdout.readline(), "the server didn't start"
    return server


def call(method, path, body=None, status=200, label=None):
    headers = {"content-type": "application/json"}
    if token:
        headers["authorization"] = f"Bearer {token}"
    data = None if body is None else json.dumps(body).encode()
    request = urllib.request.Request(os.environ["URL"] + path, data, headers, method=method)
    began = time.monotonic()
    try:
        reply = urllib.request.urlopen(request, timeout=150)
    except urllib.error.HTTPError as refusal:
        reply = refusal
    text = reply.read()
    if label:
        print(f"{label}: {time.monotonic() - began:.2f} s, {len(text):,} bytes", flush=True)
    assert reply.status == status, (method, path, reply.status, text[:300])
    return json.loads(text)


def sheet(degrees=0, dx=0, dy=0):
    """Returns a function that puts a point of the building on a turned and shifted drawing."""
    cos, sin = math.cos(math.radians(degrees)), math.sin(math.radians(degrees))
    return lambda x, y: {"x": round(x * cos - y * sin) + dx, "y": round(x * sin + y * cos) + dy}


def line(at, x1, y1, x2, y2):
    return {"from": at(x1, y1), "to": at(x2, y2)}


def grid(at, prefix="", count=50):
    far = 4000 * count
    lines = {f"{prefix}x{i}": line(at, 4000 * i, 0, 4000 * i, far) for i in range(count)}
    return lines | {f"{prefix}y{i}": line(at, 0, 4000 * i, far, 4000 * i) for i in range(count)}


CELLS = [(4000 * i, 4000 * j) for i in range(50) for j in range(50)]


def offices(at, prefix, nudge, labels=""):
    """2,500 identical offices, whose north-south walls are `nudge` to the east of the grid."""
    plan = {"grid": grid(at, labels), "walls": {}, "doors": {}, "rooms": {}}
    for n, (x, y) in enumerate(CELLS):
        x += nudge
        plan["walls"][f"{prefix}west{n}"] = line(at, x, y, x, y + 4000)
        plan["walls"][f"{prefix}south{n}"] = line(at, x, y, x + 4000, y)
        if n < 2000:
            plan["doors"][f"{prefix}door{n}"] = line(at, x + 500, y, x + 1400, y)
        corners = [at(x, y), at(x + 4000, y), at(x + 4000, y + 4000), at(x, y + 4000)]
        plan["rooms"][f"{prefix}room{n}"] = {"outline": corners}
    return plan


def pin(name, kind, feature, at):
    spot = {"kind": kind, "feature": feature, "at": at}
    return {"id": name, "title": "t" * 200, "trade": "drywall", "revision": 1, "spot": spot}


def sync(floor, key, items, size, label):
    for first in range(0, len(items), size):
        batch = {key: items[first:first + size]}
        reply = call("POST", f"{floor}/sync", batch, label=label if first == 0 else None)
        assert all(receipt["result"] == "saved" for receipt in reply[key]), reply[key][:3]


def put_back(floor, revision, fitting, others, label):
    reply = call("POST", f"{floor}/waiting/put-back", {"revision": revision}, label=label)
    assert reply["put_back"] == sorted(it["id"] for it in fitting), len(reply["put_back"])
    assert reply["still_waiting"] == sorted(it["id"] for it in others)


def fill_floor(floor):
    """Carries a full floor of pins and notes to a turned drawing with all new identifiers."""
    flat = sheet()
    call("PUT", f"{floor}/revisions/1", offices(flat, "a", 0), 201, "largest plan")
    pins = [pin(f"w{n}", "wall", f"awest{n}", flat(x + 60, y + 900)) for n, (x, y) in enumerate(CELLS)]
    pins += [pin(f"r{n}", "room", f"aroom{n}", flat(x + 900, y + 900)) for n, (x, y) in enumerate(CELLS)]
    sync(floor, "pins", pins, 200, "200 pins")
    notes = [
        {"id": f"n{n}", "pin": pins[n % 5000]["id"], "text": '"' * 2000, "written_at": "2027-01-07T08:00:00Z"}
        for n in range(20_000)
    ]
    sync(floor, "notes", notes, 500, "500 notes")
    full = call("POST", f"{floor}/sync", {"pins": [pins[0] | {"id": "x"}], "notes": [notes[0] | {"id": "x"}]})
    assert full["pins"][0]["result"] == full["notes"][0]["result"] == "floor_full"

    call("PUT", f"{floor}/revisions/2", offices(flat, "b", 150, "new-"), 201, "relabeled grid")
    reply = call("PUT", f"{floor}/revisions/3", offices(TURNED, "c", 300, "new-"), 201, "turned plan")
    assert (reply["pins_placed"], reply["pins_waiting"]) == (5000, 0), reply


TURNED = sheet(33, 530_000_000, 180_000_000)


def check_floor(floor):
    call("GET", f"{floor}/revisions/3", label="reading a plan")
    rooms = {room["id"]: room for room in call("GET", f"{floor}/rooms", label="every room")["rooms"]}
    for n, (x, y) in enumerate(CELLS):
        room = rooms[f"croom{n}"]
        assert [it["id"] for it in room["pins"]] == [f"r{n}", f"w{n}"] and len(room["notes"]) == 8
        for it, offset in zip(room["pins"], (900, 60)):
            at, expected = it["current"]["spot"]["at"], TURNED(x + 300 + offset, y + 900)
            assert abs(at["x"] - expected["x"]) <= 3 and abs(at["y"] - expected["y"]) <= 3, it
            assert it["origin"]["spot"]["at"] == {"x": x + offset, "y": y + 900}


def comb(at, shift):
    """A room of 500 corners, whose teeth all span the same width."""
    teeth = [at(shift + (100 if i % 2 else 90_000), 100 * i) for i in range(498)]
    return {"outline": teeth + [at(shift - 500, 49_700), at(shift - 500, 0)]}


def pile_up(floor):
    """Every shape lies on every other, which is the slowest case for matching."""
    at = sheet()
    for number in (1, 2):
        plan = {
            "grid": grid(at, f"{number}-"),
            "walls": {f"{n}": line(at, 0, n % 400, 9000 + n, n % 400) for n in range(5000)},
            "doors": {f"{n}": line(at, n % 300, 0, 900, 0) for n in range(2000)},
            "rooms": {f"{n}": comb(at, n + number) for n in range(20)},
        }
        reply = call("PUT", f"{floor}/revisions/{number}", plan, 201, "piled-up plan")
        if number == 1:
            pins = [pin(f"{n}", "wall", f"{n}", at(8000, n % 400 + 1)) for n in range(5000)]
            sync(floor, "pins", pins, 200, None)
            call("GET", f"{floor}/rooms", label="piled-up rooms")
    assert reply["is_aligned"] and reply["pins_waiting"] == 5000, reply
    assert len(call("GET", f"{floor}/waiting", label="longest queue")["pins"]) == 5000
    put_back(floor, 2, pins, [], "putting piled-up pins back")


def set_back(floor):
    """Every door leaves its wall. The walls slant, so that each is in the box around every other."""
    at = sheet(45)
    walls = {f"{n}": line(at, 0, 1200 * n, 9_000_000, 1200 * n) for n in range(5000)}
    for number, y in ((1, 0), (2, 300)):
        doors = {f"{n}": line(at, 4_500_000, 2400 * n + y, 4_500_900, 2400 * n + y) for n in range(2000)}
        plan = {"grid": grid(at), "walls": walls, "doors": doors}
        reply = call("PUT", f"{floor}/revisions/{number}", plan, 201, "set-back doors")
        if number == 1:
            pins = [pin(f"d{n}", "door", f"{n}", at(4_500_400, 2400 * n + 40)) for n in range(2000)]
            pins += [pin(f"w{n}", "wall", f"{n}", at(900, 1200 * n + 60)) for n in range(3000)]
            sync(floor, "pins", pins, 200, None)
    assert (reply["pins_placed"], reply["pins_waiting"]) == (3000, 2000), reply
    spot = {"kind": "wall", "feature": "7", "at": at(900, 8460)}
    placed = call("PUT", f"{floor}/pins/w0/current", {"revision": 2, "spot": spot}, label="correcting a pin")
    assert placed["status"] == "placed_by_hand" and placed["current"]["spot"] == spot, placed


def lose_walls(floor):
    """Every door stands in every wall, and has slid to where the new plan has none of them."""
    at = sheet(45)
    for number, end in ((1, 9_000_000), (2, 900)):
        walls = {f"{n}": line(at, 0, 0, end + n % 50, 0) for n in range(5000)}
        starts = [4000 * n + 2000 + 300 * number for n in range(2000)]
        doors = {f"{n}": line(at, x, 0, x + 900, 0) for n, x in enumerate(starts)}
        plan = {"grid": grid(at), "walls": walls, "doors": doors}
        reply = call("PUT", f"{floor}/revisions/{number}", plan, 201, "lost walls")
        if number == 1:
            pins = [pin(f"{n}", "door", f"{n}", at(x + 400, 40)) for n, x in enumerate(starts)]
            sync(floor, "pins", pins, 200, None)
    assert (reply["pins_placed"], reply["pins_waiting"]) == (2000, 0), reply


def move_lines(floor):
    """Nearly half of the grid lines move, first a little and then far, under a full plan."""
    at = sheet()
    plan = offices(at, "", 0)
    call("PUT", f"{floor}/revisions/1", plan, 201)
    pins = [pin(f"{n}", "room", f"room{n}", at(x + 900, y + 900)) for n, (x, y) in enumerate(CELLS)]
    sync(floor, "pins", pins, 200, None)
    for number, step, placed in ((2, 300, 2500), (3, 1500, 25 * 25)):
        moved = {name: it for name, it in grid(sheet(0, step, step)).items() if int(name[1:]) > 25}
        reply = call("PUT", f"{floor}/revisions/{number}", plan | {"grid": grid(at) | moved}, 201, "moved lines")
        assert reply["is_aligned"] and reply["pins_placed"] == placed, reply


def catch_up(floor):
    """A tablet comes back after 199 revisions, which keep cutting a wall up and joining it again."""
    at = sheet()
    whole = {"wall": line(at, 0, 0, 200_000, 0)}
    pieces = {f"{n}": line(at, 2000 * n, 0, 2000 * n + 2000, 0) for n in range(100)}
    for number in range(1, 202):
        plan = {"grid": grid(at, count=3), "walls": whole if number % 2 else pieces, "rooms": {"r": comb(at, 0)}}
        call("PUT", f"{floor}/revisions/{number}", plan, 201 if number <= 200 else 409)
    sync(floor, "pins", [pin(f"w{n}", "wall", "wall", at(1000 * n + 500, 60)) for n in range(200)], 200, "late wall pins")
    sync(floor, "pins", [pin(f"r{n}", "room", "r", at(-100, n + 9)) for n in range(200)], 200, "late room pins")
    for name, x, y in (("w7", 7500, 60), ("r7", -100, 16)):
        current = call("GET", f"{floor}/pins/{name}")["current"]
        assert current["revision"] == 200 and current["spot"]["at"] == at(x, y), current


def long_id(prefix, n):
    """An identifier of 64 bytes, which takes nearly twice that in JSON."""
    return '"' * 58 + f"{prefix}{n:05}"


REOPENINGS = [long_id("o", n) for n in range(20)]


def mark(name, on, stage):
    return {"id": name, "pin": on, "stage": stage, "seen": REOPENINGS, "written_at": "2027-01-07T08:00:00Z"}


def restore(floor, count):
    """Puts back a full floor of pins, which were last known on all but one of `count` plans.

    Each plan has a relabeled grid, which is the slowest to align, and lacks the walls of the one
    before. On the last, every wall has moved a little, so it's compared with all of the others.
    """
    at, ways = sheet(), ("west", "south")
    for number in range(1, count + 1):
        plan = offices(at, "", 0, f"{number}-")
        walls = {name: it for name, it in plan["walls"].items() if name.startswith(ways[number % 2])}
        call("PUT", f"{floor}/revisions/{number}", plan | {"walls": walls}, 201)
    pins = []
    for n in range(5000):
        number, (x, y) = 1 + n % (count - 1), CELLS[n // 2]
        it = pin(long_id("p", n), "wall", f"{ways[number % 2]}{n // 2}", at(x + 400, y + 400))
        pins.append(it | {"revision": number})
    sync(floor, "pins", pins, 200, None)
    call("PUT", f"{floor}/revisions/{count + 1}", offices(sheet(0, 50, 50), "", 0) | {"grid": grid(at)}, 201)
    put_back(floor, count + 1, pins, [], f"putting back from {count - 1} plans")
    put_back(floor, count + 1, [], [], None)


def mark_up(site, name, marked):
    """Fills a floor with pins, and spreads 20,000 of the largest marks over the first `marked`."""
    floor, at = f"{site}/floors/{name}", sheet()
    plan = {"grid": grid(at, count=3), "walls": {"w": line(at, 0, 0, 9000, 0)}}
    call("PUT", f"{floor}/revisions/1", plan, 201)
    pins = [pin(long_id("p", n), "wall", "w", at(n, 60)) for n in range(5000)]
    first = pins[0]["id"]
    marks = [mark(it, first, "open") for it in REOPENINGS]
    marks += [mark(long_id("f", n), pins[n * marked // 19_979]["id"], "fixed") for n in range(19_979)]
    marks += [mark("c", pins[-1]["id"], "closed")]
    notes = [
        {"id": long_id("n", n), "pin": first, "text": "é" * 1000, "written_at": "2027-01-07T08:00:00Z"}
        for n in range(500)
    ]
    batch = {"pins": pins[:200], "notes": notes, "marks": marks[:500]}
    reply = call("POST", f"{floor}/sync", batch, label="largest batch")
    assert [it["result"] for key in batch for it in reply[key]] == ["saved"] * 1200
    sync(floor, "pins", pins[200:], 200, None)
    sync(floor, "marks", marks[500:], 500, "500 marks")

    over = [marks[0], mark("x", "x", "fixed"), mark("x", first, "open"), mark("x", first, "fixed")]
    full = call("POST", f"{floor}/sync", {"pins": [pins[0] | {"id": "x"}], "marks": over})
    assert full["pins"][0]["result"] == "floor_full", "a closed pin still counts"
    assert [it["result"] for it in full["marks"]] == ["already_saved", "unknown_pin", "pin_full", "floor_full"]

    reply = call("PUT", f"{floor}/revisions/2", plan | {"walls": {}}, 201, f"revising {marked} marked")
    assert (reply["pins_placed"], reply["pins_waiting"], reply["pins_closed"]) == (0, 4999, 1), reply
    assert len(call("GET", f"{floor}/waiting", label="their queue")["pins"]) == 4999
    assert len(call("GET", f"{floor}/rooms?stage=all", label="their rooms")["waiting"]["pins"]) == 5000
    row = {"floor": name, "trade": "drywall", "open": 4999 - marked, "fixed": marked, "closed": 1, "waiting": 4999}
    assert row in call("GET", f"{site}/progress", label="progress")["rows"]

    path = f"{floor}/pins/{urllib.parse.quote(first)}"
    call("PUT", f"{floor}/revisions/3", plan, 201)
    placed = call("PUT", f"{path}/current", {"revision": 3, "spot": pins[0]["spot"]}, label="placing the first")
    assert placed["stage"] == "fixed" and placed["reopenings"] == REOPENINGS
    put_back(floor, 3, pins[1:], [], "putting the rest back")
    if marked == 1:
        sync(floor, "notes", [notes[0] | {"id": f"{n}", "text": '"' * 2000} for n in range(19_500)], 500, None)
    shown = call("GET", path, label="reading the first")["marks"]
    assert [it["id"] for it in shown] == sorted(it["id"] for it in marks if it["pin"] == first)


server = start()
try:
    token = call("POST", "/join", {"name": "ann", "password": "a long password"})["token"]
    site = f"/sites/{call('POST', '/sites', {'name': 'Tower'}, 201)['id']}"
    floors = f"{site}/floors"
    fill_floor(f"{floors}/full")
    server.kill()
    server.wait()
    server = start()
    check_floor(f"{floors}/full")
    pile_up(f"{floors}/pile")
    set_back(f"{floors}/doors")
    lose_walls(f"{floors}/lost")
    move_lines(f"{floors}/moved")
    catch_up(f"{floors}/late")
    restore(f"{floors}/back", int(os.environ.get("PLANS", 5)))
    mark_up(site, "spread", 4000)
    mark_up(site, "heaped", 1)
    server.terminate()
    assert server.wait(20) == 0, "the server didn't stop cleanly"
finally:
    server.kill()
