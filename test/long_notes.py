#!/usr/bin/env python3
"""Ann gives 5,000 folders the longest trails that she can, and refers them to a colleague or to an admin."""
from built_server import call, import_whole
from survey import LONGEST_NOTE, Survey, act, list_for, person, query, question_ids


def flood(survey, victim):
    list_for("ann", range(5_000))
    ann = survey.join("ann")
    ids = question_ids(ann)
    for action in ["keep", "take_back"] * 5 + [{"refer": person(victim)}]:
        act(ann, ids, action, LONGEST_NOTE, size=500)


with Survey() as survey:
    bo = survey.join("bo")
    flood(survey, "bo")
    assert "passed on by ann@example.com" in survey.relay.await_mail("bo@example.com", "questions for you")
    import_whole("path,size,email", ["/bo/own,1 TB,bo@example.com"])
    assert call("folders/my_question_count", by=bo) == 5_001
    assert len(call("folders/my_trails", by=bo)) == 5_001
    [own, *referred] = call("folders/my_questions", by=bo)
    assert own["version"]["path"] == "/bo/own" and len(referred) == 5_000
    call("answers/give", by=bo, seen=own["version"], answer="keep", note="")

    totals = call("overview/get")["totals"]
    assert (totals["claimed"]["folders"], totals["waiting"]["folders"]) == (1, 5_000)
    assert call("catalog/search", query=query())["page"]["total"] == 5_001
    assert [it["folders"] for it in call("waiting/people")] == [5_000]

with Survey() as survey:
    flood(survey, "admin")
    assert call("folders/my_question_count") == 5_000  # Every screen has this in its menu.
    [ann] = [member for member in call("people/list") if member["name"] == "ann"]
    call("people/set_disabled", id=ann["id"], is_disabled=True)
    assert [member["name"] for member in call("people/list") if member["is_disabled"]] == ["ann"]
