#!/usr/bin/env python3
"""Ann gives 5,000 folders the longest trails that she can, and refers them to a colleague or to an admin."""
from built_server import call
from survey import (LONGEST_NOTE, Survey, import_whole, let_short_scripts_finish, list_for, person, query, question_ids,
                    run_batches, totals)


def flood(survey, victim):
    list_for("ann", range(5_000))
    ann = survey.join("ann")
    ids = question_ids(ann)
    for action in ["keep", "take_back"] * 5 + [{"refer": person(victim)}]:
        run_batches(ann, ids, action, LONGEST_NOTE, size=500)


let_short_scripts_finish()
with Survey() as survey:
    bo = survey.join("bo")
    flood(survey, "bo")
    assert "passed on by ann@example.com" in survey.relay.await_mail("bo@example.com", "questions for you")
    import_whole("path,size,email", ["/bo/own,1 TB,bo@example.com"])
    assert call("folders/my_question_count", by=bo) == 5_001
    assert len(call("folders/my_trails", by=bo)) == 5_001
    [own, *referred] = call("folders/my_questions", by=bo)
    assert own["version"]["path"] == "/bo/own" and len(referred) == 5_000
    call("answers/give", by=bo, seen=own["version"], answer="keep", note="")

    assert totals() == {"claimed": (1, 1_000_000), "waiting": (5_000, 5_000_000)}
    assert call("catalog/search", query=query())["page"]["total"] == 5_001
    assert [it["folders"] for it in call("waiting/people")] == [5_000]

with Survey() as survey:
    flood(survey, "admin")
    assert call("folders/my_question_count") == 5_000  # Every screen has this in its menu.
    [ann] = [member for member in call("people/list") if member["name"] == "ann"]
    call("people/set_disabled", id=ann["id"], is_disabled=True)
    assert [member["name"] for member in call("people/list") if member["is_disabled"]] == ["ann"]
