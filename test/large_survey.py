#!/usr/bin/env python3
"""Imports the longest and the widest sheets into the built server, with a crash in between, and acts on them."""
from built_server import call
from survey import Survey, import_whole, query, totals

LINES = 5_000


def import_sheet(disk):
    lines = [f"/{disk}/group-{n % 50}/run-{n},{n} GB,user{n % 700}@example.com,{'data ' * 40}" for n in range(1, LINES + 1)]
    import_whole("path,size,email,description", lines)


def import_wordy_sheet():
    lines = [f"/gpfs/projects/physics/archive/simulation-run-{n},{n} GB,firstname.lastname@physics.example.edu,"
             f"Firstname Lastname,2021-06-30,{'d' * 300}" for n in range(LINES)]
    import_whole("path,size,email,name,last_used,description", lines)


def import_widest_sheet():
    """Every cell is as long as it may be, in the characters that take the most bytes."""
    wide = "\N{SATELLITE}"
    domain = ".".join(["d" * 60] * 3) + ".edu"
    lines = [f"{f'/wide/{n}/'.ljust(1_000, 'p')},99.999999999 PB,{str(n).ljust(64, 'u')}@{domain},"
             f"{wide * 100},2021-06-30,{wide * 300}" for n in range(LINES)]
    import_whole("path,size,email,name,last_used,description", lines)


def redirect_widest_batch():
    """JSON has to escape every character of these folders' paths and descriptions, and of the reasons for leaving them out."""
    control = "\x01"
    paths = [f"/escaped/{n}/".ljust(1_000, "\\") for n in range(LINES)]
    lines = [f"{path},99.999999999 PB,ann@example.com,{control * 100},2021-06-30,{control * 300}" for path in paths]
    for half in [lines[:LINES // 2], lines[LINES // 2:]]:  # Together they're over an import's 16 MB.
        import_whole("path,size,email,name,last_used,description", half)
    pasted = call("pasting/look_up", text="\n".join(paths))
    assert [folder["path"] for folder in pasted["found"]] == paths and pasted["unlisted"] == []

    def redirect(chosen, address):
        action = {"ask": {"name": control * 100, "email": address}}
        preview = call("batch/preview", chosen=chosen, action=action)
        call("batch/confirm", seen=preview, action=action, note="\N{SATELLITE}" * 500)
        return sum(verdict["outcome"] == "waiting" for verdict in preview)

    ids = [folder["id"] for folder in pasted["found"]]
    assert redirect(ids, "bo@example.com") == LINES
    assert redirect(ids[:1], "cy@example.com") == 1
    assert redirect(ids, "bo@example.com") == 1


def check_longest_paste():
    lines = [f"/{n}" for n in range(1_600_000)]
    assert call("pasting/look_up", text="\n".join(lines))["unlisted"] == lines


def check_ditto_sheet():
    lines = [f'/ditto/{n},",1 GB,ann@example.com{"," * 3_000}' for n in range(LINES)]
    preview = call("importing/preview", text="\n".join(["path,description,size,email", *lines]))["lines"]
    assert [line["path"] for line in preview] == [f"/ditto/{n}" for n in range(LINES)]
    assert all("ends inside a quoted cell" in line["problem"] for line in preview)


def check_totals():
    assert totals() == {"waiting": (2 * LINES, 2 * sum(range(LINES + 1)) * 1_000)}
    assert len(call("waiting/people")) == 700
    assert call("catalog/search", query=query("user699@", sort="path"))["page"]["total"] == 14
    assert len(call("catalog/sheet", query=query(sort="path")).splitlines()) == 2 * LINES + 1


def check_long_searches():
    """A search that read its text once for each folder would run out of the 30 seconds that a call has."""
    for letters in ["字", "é", "z", "é "]:
        text = letters * (1_900_000 // len(letters.encode()))
        found = 2 * LINES if letters == "é " else 0  # Every folder has the word "e" somewhere.
        assert call("catalog/search", query=query(text))["page"]["total"] == found
        assert len(call("catalog/sheet", query=query(text)).splitlines()) == found + 1
        assert call("suggestions/people", typed=text) == []


with Survey(has_relay=False) as survey:
    import_sheet("projects")
    import_sheet("scratch")
    survey.restart()
    check_totals()
    check_long_searches()
    check_ditto_sheet()
    import_wordy_sheet()
    import_widest_sheet()
    assert totals()["waiting"][0] == 4 * LINES
    redirect_widest_batch()
    check_longest_paste()
    assert len(call("catalog/picks", query=query())) == 5 * LINES
    assert call("catalog/search_left_behind", query=query(filter="keeper:disabled"))["page"]["total"] == 0
