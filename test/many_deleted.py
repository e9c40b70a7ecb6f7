#!/usr/bin/env python3
"""Takes 70,000 folders from their first question to their deletion, and opens the staff's screens."""
from built_server import browser, call
from survey import Survey, act, list_for, person, query, question_ids

with Survey() as survey:
    list_for("ann", range(70_000))
    ann, bo = survey.join("ann"), survey.join("bo")
    ids = question_ids(ann)
    act(ann, ids, {"refer": person("bo")}, "n" * 60)
    act(bo, ids, "release")
    act(browser, ids, "delete")

    overview = call("overview/get")
    assert overview["totals"]["released"] == {"folders": 70_000, "megabytes": 70_000_000}
    assert overview["to_delete"] == {"largest": [], "count": 0, "megabytes": 0}
    assert call("catalog/search", query=query())["page"]["total"] == 70_000
    assert len(call("catalog/sheet", query=query()).splitlines()) == 70_001
    assert call("waiting/people") == []
    assert len(call("folders/my_trails", by=bo)) == 70_000
