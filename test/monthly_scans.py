#!/usr/bin/env python3
"""Gives 20,000 folders a year of releases and scans, and then gives each of the staff's screens two seconds."""
import csv

from built_server import in_two_seconds
from survey import (Survey, import_updates, let_short_scripts_finish, list_for, parts, path, query, question_ids,
                    run_batches, scan, totals)

NAMES = ["ann", "bo", "cy", "di"]


def check_screens():
    assert totals(in_two_seconds) == {"waiting": (20_000, 260_000_000)}
    awaited = sorted((it["email"], it["folders"], it["megabytes"]) for it in in_two_seconds("waiting/people"))
    assert awaited == [(f"{name}@example.com", 5_000, 65_000_000) for name in NAMES]
    assert in_two_seconds("catalog/search", query=query())["megabytes"] == 260_000_000
    [found] = in_two_seconds("catalog/search", query=query(path(19_957)))["page"]["rows"]
    assert found["path"] == path(19_957)
    rows = csv.DictReader(in_two_seconds("catalog/sheet", query=query()).splitlines())
    assert sorted(row["path"] for row in rows) == sorted(map(path, range(20_000)))
    assert len(in_two_seconds("folders/one", id=found["id"])["steps"]) == 25


let_short_scripts_finish()
with Survey() as survey:
    for name, numbers in zip(NAMES, parts(range(20_000))):
        list_for(name, numbers)
    members = [(member, question_ids(member)) for member in map(survey.join, NAMES)]
    for month in range(1, 13):
        for member, ids in members:
            run_batches(member, ids, "release")
        for part in parts(range(20_000)):
            import_updates(scan(part, 1 + month))

    check_screens()
    survey.restart()
    check_screens()
