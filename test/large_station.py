#!/usr/bin/env python3
# Runs the built server with a station far larger than a real one. It checks that the board is still
# planned, and that switches which arrive together, on several cores, stay within the limit. Then it
# times the outlook on 50 circuits that take thousands of switches.
import json, os, random, time, urllib.error
from concurrent.futures import ThreadPoolExecutor

from built_server import call, new_server

CIRCUITS = int(os.environ.get("CIRCUITS", 500))
LIMIT = CIRCUITS * 800


def list_circuits():
    ids = []
    for i in range(CIRCUITS):
        details = {
            "name": f"Heater {i}",
            "building": f"Hut {i % 90}",
            "running": 1000,
            "surge": 1000 + i * 37 % 5000,
            "needs": ids[i // 2] if i % 3 == 1 else None,
            "hours_unheated": f"{1 + i % 20}.00",
        }
        ids.append(call("circuits/add", details=details))


def timed_board():
    start = time.monotonic()
    board = call("board/current")
    print(f"planned {len(board['steps'])} steps in {time.monotonic() - start:.2f} s")
    return board


# Returns the watts that the switch took, which is 0 if the server turned it down.
def switch_on(row):
    try:
        call("switching/switch_on", seen=row["breaker"])
        return row["surge"]
    except urllib.error.HTTPError as refusal:
        assert json.load(refusal)["message"].startswith(f"Leave {row['name']} off.")
        return 0


def check_switches():
    generator = {"limit": LIMIT, "surge_seconds": 600}
    call("blackout/set_generator", change={"was": None, "now": generator})
    list_circuits()
    call("blackout/declare", minutes_ago=300)
    with ThreadPoolExecutor(8) as technicians:
        taken = sum(technicians.map(switch_on, timed_board()["rows"]))

    assert LIMIT - 6000 < taken <= LIMIT, taken
    assert timed_board()["load"]["drawn"] == taken


def check_undo():
    board = call("board/current")
    index, row = next((i, row) for i, row in enumerate(board["rows"]) if "starting" in row["status"])
    call("switching/switch_off", seen=row["breaker"])
    breaker = call("board/current")["rows"][index]["breaker"]
    start = time.monotonic()
    call("switching/undo_switch_off", seen=breaker)
    print(f"undid a switch-off in {time.monotonic() - start:.2f} s")
    assert call("board/current")["load"] == board["load"]


def check_marks():
    board = call("board/current")
    for row in board["rows"][:12]:
        was = call("circuits/details_of", id=row["id"])
        call("circuits/update", id=row["id"], change={"was": was, "now": was | {"is_vital": True}})

    ordinary = sorted({row["building"] for row in timed_board()["rows"] if not row["is_vital"]})
    for building in ordinary[::2]:
        call("giving_up/give_up", blackout_id=board["blackout"]["id"], building=building)

    assert ordinary and sorted(timed_board()["given_up"]) == ordinary[::2]


# Many of these heaters would run out before their turns, and each that's tried takes another plan.
def check_hurry():
    for i in range(CIRCUITS):
        details = {"name": f"Heater {i}", "building": f"Hut {i}", "running": 1000, "surge": 1000 + i * 37 % 5000}
        call("circuits/add", details=details | {"hours_unheated": f"{0.5 + i * 0.005:.2f}"})

    call("blackout/set_generator", change={"was": None, "now": {"limit": CIRCUITS * 2000, "surge_seconds": 30}})
    call("blackout/declare", minutes_ago=60)
    start = time.monotonic()
    assert len(timed_board()["steps"]) == CIRCUITS
    assert time.monotonic() - start <= 5


def check_outlook():
    draw = random.Random(1)
    for i in range(50):
        running = draw.randint(200, 3000)
        details = {
            "name": f"Heater {i}",
            "building": f"Hut {i}",
            "running": running,
            "surge": running * draw.randint(1, 30),
            "hours_unheated": f"{draw.uniform(0.1, 4):.2f}",
        }
        call("circuits/add", details=details)

    call("blackout/set_generator", change={"was": None, "now": {"limit": 60_000, "surge_seconds": 5}})
    call("blackout/declare", minutes_ago=0)
    board = call("board/current")
    with ThreadPoolExecutor(1) as engineer:
        start = time.monotonic()
        asked = engineer.submit(call, "outlook/work_out")
        time.sleep(0.05)
        assert switch_on(board["rows"][board["steps"][0]["circuit"]]) > 0
        assert not asked.done(), "the switch waited for the outlook"
        print(f"switched after {time.monotonic() - start:.2f} s")
        switches = asked.result()["switches"]

    took = time.monotonic() - start
    print(f"foresaw {switches} switches in {took:.2f} s")
    assert took <= 5 and switches > 5000


with new_server():
    check_switches()
    check_undo()
    check_marks()

with new_server():
    check_hurry()

# With one core, the switch can't get by just because another is serving it.
with new_server(STET_CORES="1"):
    check_outlook()
