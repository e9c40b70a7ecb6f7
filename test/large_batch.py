#!/usr/bin/env python3
"""Runs the largest batches through the built server, among 20,000 folders, with crashes as they're saved."""
import contextlib
import http.client
import threading
import time

from built_server import call, in_two_seconds, refusal
from survey import Survey, list_twenty_thousand, question_ids, sign_in, totals

LIMIT = 5_000
UNTOUCHED = {"waiting": (20_000, 20_000_000)}
SAVED = {"claimed": (5_000, 5_000_000), "waiting": (15_000, 15_000_000)}


def crash_while_saving(survey, ann, preview, delay):
    crash = threading.Timer(delay, survey.kill)
    crash.start()
    with contextlib.suppress(OSError, http.client.HTTPException):
        call("batch/confirm", by=ann, seen=preview, action="keep", note="")
    crash.join()


with Survey(has_relay=False) as listed:
    list_twenty_thousand(for_ann=LIMIT + 1)
    listed.restart(admin="ann@example.com")
    ann = sign_in("ann@example.com")
    listed.stop()

    with Survey(has_relay=False, saved=listed.data):
        chosen = question_ids(ann)
        assert len(chosen) == LIMIT + 1
        assert "up to 5,000 folders" in refusal("batch/preview", by=ann, chosen=chosen, action="keep").body

        preview = in_two_seconds("batch/preview", by=ann, chosen=chosen[1:], action="keep")
        began = time.monotonic()
        in_two_seconds("batch/confirm", by=ann, seen=preview, action="keep", note="n" * 500)
        took = time.monotonic() - began
        assert totals() == SAVED

    for share in [0.5, 0.8, 0.95]:
        with Survey(has_relay=False, saved=listed.data) as survey:
            crash_while_saving(survey, ann, preview, took * share)
            survey.restart()
            assert totals() in (UNTOUCHED, SAVED)
