#!/usr/bin/env python3
"""Imports the longest and the widest sheets into the built server, with a crash in between."""
import tempfile

from built_server import call, import_whole, start

LINES = 5_000


def import_sheet(disk):
    lines = [f"/{disk}/group-{n % 50}/run-{n},{n} GB,user{n % 700}@example.com,{'data ' * 40}" for n in range(1, LINES + 1)]
    import_whole("path,size,email,description", lines)


def import_wordy_sheet():
    lines = [f"/gpfs/projects/physics/archive/simulation-run-{n},{n} GB,firstname.lastname@physics.example.edu,"
             f"Firstname Lastname,2021-06-30,{'d' * 300}" for n in range(LINES)]
    import_whole("path,size,email,name,last_used,description", lines)


def import_widest_sheet():
    """Every cell is as long as it may be, in the characters that take the most bytes."""
    wide = "\N{SATELLITE}"
    domain = ".".join(["d" * 60] * 3) + ".edu"
    lines = [f"{f'/wide/{n}/'.ljust(1_000, 'p')},99.999999999 PB,{str(n).ljust(64, 'u')}@{domain},"
             f"{wide * 100},2021-06-30,{wide * 300}" for n in range(LINES)]
    import_whole("path,size,email,name,last_used,description", lines)


def check_ditto_sheet():
    lines = [f'/ditto/{n},",1 GB,ann@example.com{"," * 3_000}' for n in range(LINES)]
    preview = call("importing/preview", text="\n".join(["path,description,size,email", *lines]))
    assert [line["path"] for line in preview] == [f"/ditto/{n}" for n in range(LINES)]
    assert all("ends inside a quoted cell" in line["problem"] for line in preview)


def check_totals():
    expected = {"folders": 2 * LINES, "megabytes": 2 * sum(range(LINES + 1)) * 1_000}
    assert call("overview/get")["totals"]["waiting"] == expected
    assert len(call("waiting/people")) == 700
    query = {"search": "user699@", "filter": "", "sort": "path", "page": 1, "page_size": 25}
    assert call("catalog/search", query=query)["page"]["total"] == 14
    assert len(call("catalog/sheet", query=query | {"search": ""}).splitlines()) == 2 * LINES + 1


def check_long_searches():
    """A search that read its text once for each folder would run out of the 30 seconds that a call has."""
    for letters in ["字", "é", "z", "é "]:
        text = letters * (1_900_000 // len(letters.encode()))
        query = {"search": text, "filter": "", "sort": "", "page": 1, "page_size": 25}
        found = 2 * LINES if letters == "é " else 0  # Every folder has the word "e" somewhere.
        assert call("catalog/search", query=query)["page"]["total"] == found
        assert len(call("catalog/sheet", query=query).splitlines()) == found + 1
        assert call("suggestions/people", typed=text) == []


with tempfile.TemporaryDirectory() as folder:
    server = start(f"{folder}/data")
    try:
        call("account/sign_in", email="admin@example.com", password="a-long-password")
        import_sheet("projects")
        import_sheet("scratch")
        server.kill()
        server.wait()
        server = start(f"{folder}/data")
        check_totals()
        check_long_searches()
        check_ditto_sheet()
        import_wordy_sheet()
        import_widest_sheet()
        assert call("overview/get")["totals"]["waiting"]["folders"] == 4 * LINES
    finally:
        server.kill()
        server.wait()
