#!/usr/bin/env python3
"""Opens data that the build of saved/0003 wrote, and that today's rules wouldn't let anyone write.

Admin listed /p/own (2 GB) and /p/small (1 GB) as their own, released /p/small and corrected it to 9 TB.
"""
import pathlib
import shutil
import tempfile

from built_server import call, start

ASKED = {"ask": {"name": "admin", "email": "admin@uni.example"}}


def totals():
    return {status: tally["megabytes"] for status, tally in call("overview/get")["totals"].items()}


def moves(folder):
    return [step["move"] for step in folder["steps"]]


with tempfile.TemporaryDirectory() as data:
    shutil.unpack_archive(pathlib.Path(__file__).parent / "data/saved-0003.tar.gz", data)
    server = start(data)
    try:
        call("account/sign_in", email="admin@uni.example", password="a-long-password")
        assert totals() == {"claimed": 0, "released": 9_000_000, "waiting": 2_000, "orphaned": 0}
        [question] = call("folders/my_questions")
        own = call("folders/one", id=question["version"]["id"])
        [to_delete] = call("overview/get")["to_delete"]["largest"]
        small = call("folders/one", id=to_delete["id"])
        assert moves(own) == [ASKED] and moves(small) == [ASKED, "release"]

        call("answers/give", seen=own["version"], answer="release", note="")
        call("desk/record_deletion", seen=small["version"], note="")
        assert totals() == {"claimed": 0, "released": 9_002_000, "waiting": 0, "orphaned": 0}
    finally:
        server.kill()
        server.wait()
