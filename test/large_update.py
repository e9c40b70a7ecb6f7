#!/usr/bin/env python3
"""Runs the longest and the widest sheets of updates through the built server, among 20,000 folders."""
import json

from built_server import call, in_two_seconds, refusal
from survey import (Survey, confirmation, import_updates, import_whole, list_twenty_thousand, question_ids, run_batches, scan,
                    sign_in, totals)

LINES = 5_000
MAX_BYTES = 16_000_000


def update_quickly():
    assert "up to 5,000 folders" in refusal("importing/preview", text=scan(range(LINES + 1), 3), is_updating=True).body
    text = scan(range(LINES), 3)
    preview = in_two_seconds("importing/preview", text=text, is_updating=True)
    assert [line["effect"] for line in preview["lines"]] == ["update"] * LINES
    in_two_seconds("importing/run", **confirmation(text, preview))


def update_widest():
    """Ann has released folders whose paths and descriptions JSON has to escape, and the sheet fills a request."""
    paths = [f"/escaped/{n}/".ljust(1_000, "\\") for n in range(LINES)]
    lines = [f"{path},1 GB,ann@example.com,{chr(1) * 300}" for path in paths]
    for half in [lines[:LINES // 2], lines[LINES // 2:]]:  # Together they're over an import's 16 MB.
        import_whole("path,size,email,description", half)

    ann = sign_in("ann@example.com")
    run_batches(ann, question_ids(ann), "release")

    text = "\n".join(["path,size,last_used,notes", *(f"{path},100 PB,2026-12-01,{'n' * 1_100}" for path in paths)])
    text += "n" * (MAX_BYTES - 200 - len(json.dumps(text)))
    assert refusal("importing/preview", text=text + "n" * 200, is_updating=True).status == 413
    assert [line["effect"] for line in import_updates(text)["lines"]] == ["ask_again"] * LINES


def check_member_is_refused():
    [account] = [member for member in call("people/list") if member["email"] == "ann@example.com"]
    call("people/set_role", id=account["id"], role="member")
    text = scan(range(LINES), 9)
    before, preview = totals(), call("importing/preview", text=text, is_updating=True)
    ann = sign_in("ann@example.com")
    assert refusal("importing/preview", by=ann, text=text, is_updating=True).status == 403
    assert refusal("importing/run", by=ann, **confirmation(text, preview)).status == 403
    assert totals() == before


with Survey(has_relay=False) as survey:
    list_twenty_thousand()
    update_quickly()
    survey.restart(admin="ann@example.com")
    assert totals() == {"waiting": (20_000, 30_000_000)}
    update_widest()
    assert totals() == {"waiting": (20_000 + LINES, 30_000_000 + LINES * 100_000_000_000)}
    check_member_is_refused()
