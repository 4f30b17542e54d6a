# Starts the built server for the scripts beside this file, and calls it as the engineer.
import contextlib, json, os, subprocess, tempfile, time, urllib.request

URL = os.environ["URL"]
EMAIL, PASSWORD = "ingrid@example.com", "a long password"
cookies = urllib.request.HTTPCookieProcessor()
engineer = urllib.request.build_opener(cookies)


def call(export, **arguments):
    headers = {"content-type": "application/json", "origin": URL}
    request = urllib.request.Request(f"{URL}/_calls/{export}", json.dumps(arguments).encode(), headers)
    with engineer.open(request, timeout=30) as reply:
        return json.loads(reply.read() or "null")


def wait_until(is_done, what):
    for _ in range(300):
        if is_done():
            return
        time.sleep(0.1)
    raise SystemExit(f"gave up waiting for {what}")


def is_serving():
    try:
        return urllib.request.urlopen(f"{URL}/healthz")
    except OSError:
        return False


# Gives the process of a server that has no data yet, with the engineer signed in.
@contextlib.contextmanager
def new_server(**more_settings):
    with tempfile.TemporaryDirectory() as data:
        settings = {"DATA": data, "ADMIN_EMAIL": EMAIL, "ADMIN_PASSWORD": PASSWORD} | more_settings
        server = subprocess.Popen([os.environ["PROGRAM"]], env=os.environ | settings, stderr=subprocess.DEVNULL)
        try:
            wait_until(is_serving, "the server")
            call("account/sign_in", email=EMAIL, password=PASSWORD)
            yield server
        finally:
            server.terminate()
            server.wait()
