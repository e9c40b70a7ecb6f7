#!/usr/bin/env python3
"""Runs the largest batches through the built server, among 20,000 folders, with crashes as they're saved."""
import contextlib
import http.client
import shutil
import tempfile
import threading
import time

from built_server import call, import_whole, in_two_seconds, start

LIMIT = 5_000
PASSWORD = "a-long-password"


def list_survey():
    """5,001 folders wait on Ann."""
    for disk in range(4):
        lines = []
        for n in range(disk * LIMIT, (disk + 1) * LIMIT):
            user = "ann" if n <= LIMIT else f"user{n % 700}"
            lines.append(f"/projects/group-{n % 50}/run-{n},1 GB,{user}@example.com,{'data ' * 40}")
        import_whole("path,size,email,description", lines)


def start_as_ann(data):
    """She's an admin too, since that's how to get an account with no mail."""
    server = start(data, admin="ann@example.com")
    call("account/sign_in", email="ann@example.com", password=PASSWORD)
    return server


def claimed():
    return call("overview/get")["totals"]["claimed"]["folders"]


def crash_while_saving(server, preview, delay):
    crash = threading.Timer(delay, server.kill)
    crash.start()
    with contextlib.suppress(OSError, http.client.HTTPException):
        call("batch/confirm", seen=preview, action="keep", note="")
    crash.join()
    server.wait()


with tempfile.TemporaryDirectory() as folder:
    server = start(f"{folder}/listed")
    try:
        call("account/sign_in", email="admin@example.com", password=PASSWORD)
        list_survey()
        server.terminate()
        server.wait()

        shutil.copytree(f"{folder}/listed", f"{folder}/saved")
        server = start_as_ann(f"{folder}/saved")
        chosen = [question["version"]["id"] for question in call("folders/my_questions")]
        assert len(chosen) == LIMIT + 1
        try:
            call("batch/preview", chosen=chosen, action="keep")
            raise AssertionError("5,001 folders weren't refused")
        except SystemExit as refusal:
            assert "up to 5,000 folders" in str(refusal)

        preview = in_two_seconds("batch/preview", chosen=chosen[1:], action="keep")
        began = time.monotonic()
        in_two_seconds("batch/confirm", seen=preview, action="keep", note="n" * 500)
        took = time.monotonic() - began
        assert claimed() == LIMIT

        for share in [0.5, 0.8, 0.95]:
            server.kill()
            server.wait()
            data = shutil.copytree(f"{folder}/listed", f"{folder}/crashed-{share}")
            server = start_as_ann(data)
            crash_while_saving(server, preview, took * share)
            server = start_as_ann(data)
            assert claimed() in (0, LIMIT)
    finally:
        server.kill()
        server.wait()
