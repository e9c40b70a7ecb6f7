"""Starts the built server and calls it, for the scripts in this folder."""
import json
import os
import subprocess
import time
import urllib.error
import urllib.request
import uuid

URL = os.environ["URL"]


def new_browser():
    return urllib.request.build_opener(urllib.request.ProxyHandler({}), urllib.request.HTTPCookieProcessor())


browser = new_browser()


def call(name, /, by=browser, **arguments):
    headers = {"content-type": "application/json", "origin": URL, "idempotency-key": str(uuid.uuid4())}
    request = urllib.request.Request(f"{URL}/_calls/{name}", json.dumps(arguments, ensure_ascii=False).encode(), headers)
    began = time.monotonic()
    try:
        body = by.open(request, timeout=30).read()
    except urllib.error.HTTPError as refusal:
        raise SystemExit(f"{name}: {refusal.code} {refusal.read()}")
    print(f"{name}: {time.monotonic() - began:.2f} s")
    return json.loads(body) if body else None


def in_two_seconds(name, **arguments):
    began = time.monotonic()
    result = call(name, **arguments)
    assert time.monotonic() - began < 2, f"{name} was too slow"
    return result


def import_whole(headings, lines):
    text = "\n".join([headings, *lines])
    ready = [line["number"] for line in call("importing/preview", text=text)["lines"] if not line.get("problem")]
    assert len(ready) == len(lines)
    call("importing/run", text=text, ready=ready)


def start(data, admin="admin@example.com", **more):
    settings = {"DATA": data, "ADMIN_EMAIL": admin, "ADMIN_PASSWORD": "a-long-password"} | more
    server = subprocess.Popen([os.environ["PROGRAM"]], env=os.environ | settings, stderr=subprocess.DEVNULL)
    for _ in range(300):
        try:
            browser.open(f"{URL}/healthz", timeout=5)
            return server
        except OSError:
            time.sleep(0.1)
    server.kill()
    raise SystemExit("the server didn't start")
