#!/usr/bin/env python3
"""Takes 70,000 folders from their first question to their deletion, and opens the staff's screens."""
from built_server import browser, call
from survey import Survey, let_short_scripts_finish, list_for, person, query, question_ids, run_batches, totals

let_short_scripts_finish()
with Survey() as survey:
    list_for("ann", range(70_000))
    ann, bo = survey.join("ann"), survey.join("bo")
    ids = question_ids(ann)
    run_batches(ann, ids, {"refer": person("bo")}, "n" * 60)
    run_batches(bo, ids, "release")
    run_batches(browser, ids, "delete")

    assert totals() == {"released": (70_000, 70_000_000)}
    assert call("overview/get")["to_delete"] == {"largest": [], "count": 0, "megabytes": 0}
    assert call("catalog/search", query=query())["page"]["total"] == 70_000
    assert len(call("catalog/sheet", query=query()).splitlines()) == 70_001
    assert call("waiting/people") == []
    assert len(call("folders/my_trails", by=bo)) == 70_000
