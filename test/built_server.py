"""Calls the built server as the page would. survey.py starts it."""
import json
import os
import time
import urllib.error
import urllib.request
import uuid

URL = os.environ["URL"]


class Refused(Exception):
    def __init__(self, name, status, body):
        super().__init__(f"{name}: {status} {body}")
        self.status, self.body = status, body


def new_browser():
    return urllib.request.build_opener(urllib.request.ProxyHandler({}), urllib.request.HTTPCookieProcessor())


browser = new_browser()


def call(name, /, by=browser, **arguments):
    headers = {"content-type": "application/json", "origin": URL, "idempotency-key": str(uuid.uuid4())}
    request = urllib.request.Request(f"{URL}/_calls/{name}", json.dumps(arguments, ensure_ascii=False).encode(), headers)
    began = time.monotonic()
    try:
        body = by.open(request, timeout=30).read()
    except urllib.error.HTTPError as error:
        raise Refused(name, error.code, error.read().decode()) from None
    print(f"{name}: {time.monotonic() - began:.2f} s")
    return json.loads(body) if body else None


def refusal(name, /, **arguments):
    """Makes a call that has to be refused, and returns the refusal."""
    try:
        call(name, **arguments)
    except Refused as refused:
        return refused
    raise AssertionError(f"{name} wasn't refused")


def in_two_seconds(name, /, **arguments):
    began = time.monotonic()
    result = call(name, **arguments)
    assert time.monotonic() - began < 2, f"{name} was too slow"
    return result
