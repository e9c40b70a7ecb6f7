#!/usr/bin/env python3
"""Opens data that the build of saved/0003 wrote, and that today's rules wouldn't let anyone write.

Admin listed /p/own (2 GB) and /p/small (1 GB) as their own, released /p/small and corrected it to 9 TB.
"""
import pathlib

from built_server import call
from survey import Survey, totals

SAVED = pathlib.Path(__file__).parent / "data/saved-0003.tar.gz"
ASKED = {"ask": {"name": "admin", "email": "admin@uni.example"}}


def moves(folder):
    return [step["move"] for step in folder["steps"]]


with Survey(has_relay=False, saved=SAVED, admin="admin@uni.example"):
    assert totals() == {"released": (1, 9_000_000), "waiting": (1, 2_000)}
    [question] = call("folders/my_questions")
    own = call("folders/one", id=question["version"]["id"])
    [to_delete] = call("overview/get")["to_delete"]["largest"]
    small = call("folders/one", id=to_delete["id"])
    assert moves(own) == [ASKED] and moves(small) == [ASKED, "release"]

    call("answers/give", seen=own["version"], answer="release", note="")
    call("desk/record_deletion", seen=small["version"], note="")
    assert totals() == {"released": (2, 9_002_000)}
