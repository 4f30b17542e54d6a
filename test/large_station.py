#!/usr/bin/env python3
# Runs the built server with a station far larger than a real one. It checks that the board is still
# planned, and that switches which arrive together, on several cores, stay within the limit.
import json, os, subprocess, tempfile, time, urllib.error, urllib.request
from concurrent.futures import ThreadPoolExecutor

CIRCUITS = int(os.environ.get("CIRCUITS", 500))
LIMIT = CIRCUITS * 800
URL = os.environ["URL"]
browser = urllib.request.build_opener(urllib.request.HTTPCookieProcessor())


def call(export, **arguments):
    headers = {"content-type": "application/json", "origin": URL}
    request = urllib.request.Request(f"{URL}/_calls/{export}", json.dumps(arguments).encode(), headers)
    with browser.open(request, timeout=30) as reply:
        return json.loads(reply.read() or "null")


def wait_for_server():
    for _ in range(300):
        try:
            return urllib.request.urlopen(f"{URL}/healthz")
        except OSError:
            time.sleep(0.1)
    raise SystemExit("the server didn't start")


def list_circuits():
    ids = []
    for i in range(CIRCUITS):
        details = {
            "name": f"Heater {i}",
            "building": f"Hut {i % 90}",
            "running": 1000,
            "surge": 1000 + i * 37 % 5000,
            "needs": ids[i // 2] if i % 3 == 1 else None,
            "hours_unheated": f"{1 + i % 20}.00",
        }
        ids.append(call("circuits/add", details=details))


def timed_board():
    start = time.monotonic()
    board = call("board/current")
    print(f"planned {len(board['steps'])} steps in {time.monotonic() - start:.2f} s")
    return board


# Returns the watts that the switch took, which is 0 if the server turned it down.
def switch_on(row):
    try:
        call("switching/switch_on", seen=row["breaker"])
        return row["surge"]
    except urllib.error.HTTPError as refusal:
        assert json.load(refusal)["message"].startswith(f"Leave {row['name']} off.")
        return 0


def check():
    call("account/sign_in", email="ingrid@example.com", password="a long password")
    generator = {"limit": LIMIT, "surge_seconds": 600}
    call("blackout/set_generator", change={"was": None, "now": generator})
    list_circuits()
    call("blackout/declare", minutes_ago=300)
    with ThreadPoolExecutor(8) as technicians:
        taken = sum(technicians.map(switch_on, timed_board()["rows"]))

    assert LIMIT - 6000 < taken <= LIMIT, taken
    assert timed_board()["load"]["drawn"] == taken


with tempfile.TemporaryDirectory() as data:
    settings = {"DATA": data, "ADMIN_EMAIL": "ingrid@example.com", "ADMIN_PASSWORD": "a long password"}
    server = subprocess.Popen([os.environ["PROGRAM"]], env=os.environ | settings, stderr=subprocess.DEVNULL)
    try:
        wait_for_server()
        check()
    finally:
        server.terminate()
        server.wait()
