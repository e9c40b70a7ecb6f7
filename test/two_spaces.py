#!/usr/bin/env python3
"""Ann releases a folder whose path has two spaces, and Bo keeps its twin with one. Staff read and copy hers."""
from built_server import browser
from chromium import Tab
from survey import Survey, import_whole, let_short_scripts_finish, question_ids, run_batches

RELEASED, KEPT = "/projects/old  runs", "/projects/old runs"


def check(tab, selector):
    assert tab.text(selector) == RELEASED, (selector, tab.text(selector))
    tab.copy(selector)
    tab.visit("/folders")
    tab.click("Paste paths")
    assert tab.paste("dialog textarea") == RELEASED
    tab.click("Choose them")
    assert tab.text("#chosen strong") == "1 folder chosen, 1 TB"


let_short_scripts_finish()
with Tab() as tab, Survey() as survey:
    import_whole("path,size,email", [f"{RELEASED},1 TB,ann@example.com", f"{KEPT},2 TB,bo@example.com"])
    ann, bo = survey.join("ann"), survey.join("bo")
    [released] = question_ids(ann)
    run_batches(ann, [released], "release")
    run_batches(bo, question_ids(bo), "keep")
    tab.use_session_of(browser)

    tab.visit("/overview")
    check(tab, "#to-delete .path")
    tab.visit("/folders")
    check(tab, f"a[href$='{released}'] .path")
    tab.visit(f"/folders/{released}")
    check(tab, "h1")
    tab.visit(f"/folders/{released}")
    tab.click("Record as deleted")
    check(tab, "dialog .path")
    tab.click("Record as deleted")  # This is in the bar, since the paste has chosen her folder.
    check(tab, "dialog li .path")
