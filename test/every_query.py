#!/usr/bin/env python3
"""Calls every query, and each mutation that takes many folders, on trails that no request could hold together."""
import pathlib
import re

from built_server import browser, call, refusal
from survey import (LONGEST_NOTE, Survey, import_updates, let_short_scripts_finish, list_for, path, query, question_ids,
                    run_batches, scan, totals)

FOLDERS, REDIRECTS = 15_000, 8
REQUEST_MEMORY = 256 << 20
assert FOLDERS * REDIRECTS * (len(LONGEST_NOTE.encode()) + 400) > REQUEST_MEMORY


def ask(name):
    return {"ask": {"name": "\N{SATELLITE}" * 100, "email": f"{name}@example.com"}}


def exported_queries():
    files = (pathlib.Path(__file__).parent.parent / "src").glob("*.stet")
    return {f"{file.stem}/{name}" for file in files for name in re.findall(r"^export query (\w+)", file.read_text(), re.M)}


def widest_calls(bo, batch):
    """Each query's arguments, chosen to reach as many folders as they can."""
    for name in ["my_name", "my_email", "is_staff", "is_admin"]:
        yield f"account/{name}", {"by": bo}
    for name in ["my_questions", "my_question_count", "my_trails"]:
        yield f"folders/{name}", {"by": bo}
    for name in ["one", "is_keeper_disabled"]:
        yield f"folders/{name}", {"id": batch[0]}
    for name in ["search", "picks", "sheet"]:
        yield f"catalog/{name}", {"query": query("bo@", sort="moved_at")}
    for asker in [browser, bo]:
        yield "suggestions/people", {"by": asker, "typed": "nobody"}
    for name in ["overview/get", "people/list", "waiting/people"]:
        yield name, {}
    yield "catalog/search_left_behind", {"query": query(filter="keeper:disabled")}
    yield "batch/preview", {"by": bo, "chosen": batch, "action": "keep"}
    yield "unmailed/keepers", {"folder_ids": batch}
    yield "importing/preview", {"text": scan(range(5_000), 2), "is_updating": True}
    yield "pasting/look_up", {"text": "\n".join(map(path, range(FOLDERS)))}


let_short_scripts_finish()
with Survey() as survey:
    list_for("bo", range(FOLDERS))
    bo = survey.join("bo")
    ids = question_ids(bo)
    for name in ["ann", "bo"] * (REDIRECTS // 2):
        run_batches(browser, ids, ask(name), LONGEST_NOTE, size=1_000)

    batch, called = ids[:5_000], set()
    for name, arguments in widest_calls(bo, batch):
        call(name, **arguments)
        called.add(name)
    assert called == exported_queries(), f"add {exported_queries() - called} to widest_calls"

    assert "less than a day ago" in refusal("waiting/remind", address="bo@example.com").body

    run_batches(bo, batch, "release", LONGEST_NOTE)
    import_updates(scan(range(5_000), 2))
    run_batches(bo, batch, "keep", LONGEST_NOTE)
    [keeper] = [member for member in call("people/list") if member["name"] == "bo"]
    call("people/set_disabled", id=keeper["id"], is_disabled=True)
    run_batches(browser, batch, ask("cy"), LONGEST_NOTE)
    assert "5,000 folders" in survey.relay.await_mail("bo@example.com", "that you kept")
    assert totals() == {"waiting": (FOLDERS, (FOLDERS + 5_000) * 1_000)}
