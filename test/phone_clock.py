#!/usr/bin/env python3
# Opens the built server in Chromium, on a phone whose clock isn't the server's. A scene can't, since
# there the two share a date.
import json, os, shutil, subprocess, tempfile, time

from built_server import URL, call, cookies, new_server, wait_until

CHROMIUM = os.environ.get("CHROME") or shutil.which("chromium") or shutil.which("google-chrome")
HOUR = 3_600_000


def start_blackout():
    call("blackout/set_generator", change={"was": None, "now": {"limit": 10_000, "surge_seconds": 30}})
    fan = {"name": "Fan", "building": "Galley", "running": 2000, "surge": 9000, "hours_unheated": "3.00"}
    call("circuits/add", details=fan)
    call("blackout/declare", minutes_ago=177)


class Phone:
    def __init__(self, profile):
        command = 'exec "$0" --headless --no-sandbox --remote-debugging-pipe --user-data-dir="$1" 3<&0 4>&1 >&2'
        pipes = {"stdin": subprocess.PIPE, "stdout": subprocess.PIPE, "stderr": subprocess.DEVNULL}
        self.browser = subprocess.Popen(["sh", "-c", command, CHROMIUM, profile], **pipes)
        self.session = {}
        target = self.send("Target.createTarget", url="about:blank")
        self.session = self.send("Target.attachToTarget", flatten=True, **target)
        self.send("Page.enable")

    def send(self, method, **params):
        message = {"id": 1, "method": method, "params": params} | self.session
        self.browser.stdin.write(json.dumps(message).encode() + b"\0")
        self.browser.stdin.flush()
        while True:
            reply = json.loads(b"".join(iter(lambda: self.browser.stdout.read(1) or b"\0", b"\0")))
            if "id" in reply:
                return reply["result"]

    def run(self, script):
        return self.send("Runtime.evaluate", expression=script)["result"].get("value")

    def open(self, clock_error):
        for cookie in cookies.cookiejar:
            self.send("Network.setCookie", url=URL, name=cookie.name, value=cookie.value, secure=cookie.secure)

        clock = f"var error = {clock_error}; {{ const now = Date.now; Date.now = () => now() + error }}"
        added = self.send("Page.addScriptToEvaluateOnNewDocument", source=clock)
        self.send("Page.navigate", url=URL)
        self.send("Page.removeScriptToEvaluateOnNewDocument", **added)

    def move_clock(self, milliseconds):
        self.run(f"error += {milliseconds}")

    def expect_galley(self, countdown):
        script = "document.querySelector('.countdown')?.textContent"
        wait_until(lambda: self.run(script) == countdown, f"Galley to show {countdown!r}")

    def close(self):
        self.session = {}
        self.send("Browser.close")
        self.browser.wait()


def check(phone, clock_error, server):
    start_blackout()
    phone.open(clock_error)
    time.sleep(5)
    phone.expect_galley("2 min left")

    # A clock that's put forward looks like a sleep, until the server says otherwise.
    for change in HOUR, -HOUR:
        phone.move_clock(change)
        time.sleep(2)
        phone.expect_galley("2 min left")

    server.kill()
    phone.move_clock(-HOUR)
    time.sleep(2)
    phone.expect_galley("2 min left")
    phone.move_clock(4 * 60_000)
    phone.expect_galley("Freezing for 1 min")


if not CHROMIUM:
    open(os.environ["SKIP_FILE"], "w").write("Chromium isn't installed")
    raise SystemExit

for clock_error in HOUR, -HOUR:
    with new_server() as server, tempfile.TemporaryDirectory(ignore_cleanup_errors=True) as profile:
        phone = Phone(profile)
        try:
            check(phone, clock_error, server)
        finally:
            phone.close()
