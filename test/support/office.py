"""Starts the built server on empty data, and calls it as its postmaster."""
import contextlib
import http.cookiejar
import json
import os
import subprocess
import tempfile
import time
import urllib.request
import uuid

URL = os.environ["URL"].rstrip("/")
cookies = http.cookiejar.CookieJar()
browser = urllib.request.build_opener(urllib.request.HTTPCookieProcessor(cookies))


def call(export, **arguments):
    headers = {"content-type": "application/json", "origin": URL, "idempotency-key": str(uuid.uuid4())}
    request = urllib.request.Request(f"{URL}/_calls/{export}", json.dumps(arguments).encode(), headers)
    return json.loads(browser.open(request, timeout=30).read() or "null")


def publish(notice=""):
    call("editions/publish", seen=call("office/overview")["proposal"], notice=notice)


def wait_for_server():
    for _ in range(300):
        try:
            return browser.open(f"{URL}/healthz", timeout=5)
        except OSError:
            time.sleep(0.1)
    raise SystemExit("The server didn't start.")


@contextlib.contextmanager
def running():
    with tempfile.TemporaryDirectory() as data:
        settings = {"DATA": data, "ADMIN_EMAIL": "pat@example.com", "ADMIN_PASSWORD": "a-long-password"}
        with subprocess.Popen([os.environ["PROGRAM"]], env={**os.environ, **settings}) as server:
            try:
                wait_for_server()
                call("account/sign_in", email="pat@example.com", password="a-long-password")
                yield
            finally:
                server.terminate()
