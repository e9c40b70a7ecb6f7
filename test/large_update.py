#!/usr/bin/env python3
"""Runs the longest and the widest sheets of updates through the built server, among 20,000 folders."""
import json
import tempfile

from built_server import call, import_whole, in_two_seconds, start

LINES = 5_000
MAX_BYTES = 16_000_000


def sign_in(name):
    call("account/sign_in", email=f"{name}@example.com", password="a-long-password")


def totals():
    return {status: tally["megabytes"] for status, tally in call("overview/get")["totals"].items() if tally["folders"]}


def refusal(name, **arguments):
    try:
        call(name, **arguments)
    except SystemExit as refused:
        return str(refused)
    raise AssertionError(f"{name} wasn't refused")


def scan(size, count=LINES):
    return "\n".join(["path,size", *(f"/projects/group-{n % 50}/run-{n},{size}" for n in range(count))])


def list_survey():
    for first in range(0, 4 * LINES, LINES):
        lines = [f"/projects/group-{n % 50}/run-{n},1 GB,user{n % 700}@example.com,{'data ' * 40}"
                 for n in range(first, first + LINES)]
        import_whole("path,size,email,description", lines)


def update_quickly():
    assert "up to 5,000 folders" in refusal("importing/preview", text=scan("3 GB", LINES + 1), is_updating=True)
    preview = in_two_seconds("importing/preview", text=scan("3 GB"), is_updating=True)
    assert [line["effect"] for line in preview["lines"]] == ["update"] * LINES
    in_two_seconds("importing/run", text=scan("3 GB"), ready=[], is_updating=True, fingerprint=preview["fingerprint"])


def update_widest():
    """Ann has released folders whose paths and descriptions JSON has to escape, and the sheet fills a request."""
    paths = [f"/escaped/{n}/".ljust(1_000, "\\") for n in range(LINES)]
    lines = [f"{path},1 GB,ann@example.com,{chr(1) * 300}" for path in paths]
    for half in [lines[:LINES // 2], lines[LINES // 2:]]:  # Together they're over an import's 16 MB.
        import_whole("path,size,email,description", half)

    sign_in("ann")
    chosen = [question["version"]["id"] for question in call("folders/my_questions")]
    call("batch/confirm", seen=call("batch/preview", chosen=chosen, action="release"), action="release", note="")

    sign_in("admin")
    text = "\n".join(["path,size,last_used,notes", *(f"{path},100 PB,2026-12-01,{'n' * 1_100}" for path in paths)])
    text += "n" * (MAX_BYTES - 200 - len(json.dumps(text)))
    assert " 413 " in refusal("importing/preview", text=text + "n" * 200, is_updating=True)
    preview = call("importing/preview", text=text, is_updating=True)
    assert [line["effect"] for line in preview["lines"]] == ["ask_again"] * LINES
    call("importing/run", text=text, ready=[], is_updating=True, fingerprint=preview["fingerprint"])


def check_member_is_refused():
    [ann] = [member for member in call("people/list") if member["email"] == "ann@example.com"]
    call("people/set_role", id=ann["id"], role="member")
    before, preview = totals(), call("importing/preview", text=scan("9 GB"), is_updating=True)
    sign_in("ann")
    assert " 403 " in refusal("importing/preview", text=scan("9 GB"), is_updating=True)
    assert " 403 " in refusal("importing/run", text=scan("9 GB"), ready=[], is_updating=True, fingerprint=preview["fingerprint"])
    sign_in("admin")
    assert totals() == before


with tempfile.TemporaryDirectory() as data:
    server = start(data)
    try:
        sign_in("admin")
        list_survey()
        update_quickly()
        server.kill()
        server.wait()

        server = start(data, admin="ann@example.com")  # That's how she gets an account with no mail.
        assert totals() == {"waiting": 30_000_000}
        update_widest()
        assert totals() == {"waiting": 30_000_000 + LINES * 100_000_000_000}
        check_member_is_refused()
    finally:
        server.kill()
        server.wait()
