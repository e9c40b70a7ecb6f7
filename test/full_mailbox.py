#!/usr/bin/env python3
"""One batch overrules Cy and Di, and the relay refuses only Cy's mail. A scene's relay can't tell them apart."""
from built_server import browser, call
from chromium import Tab
from survey import Survey, import_whole, let_short_scripts_finish, person, question_ids, run_batches

WARNING = "Cy (cy@example.com) couldn't be mailed"


def screen(tab, folder):
    tab.visit(f"/folders/{folder}")
    return tab.text("main")


let_short_scripts_finish()
with Tab() as tab, Survey() as survey:
    import_whole("path,size,email", ["/p/d,2 TB,cy@example.com", "/p/e,1 TB,cy@example.com", "/p/f,3 TB,di@example.com"])
    bo, cy, di = map(survey.join, ["Bo", "Cy", "Di"])
    [d, e], [f] = question_ids(cy), question_ids(di)
    run_batches(cy, [d, e], "keep")
    run_batches(di, [f], "keep")
    for member in call("people/list"):
        if member["name"] in ["Cy", "Di"]:
            call("people/set_disabled", id=member["id"], is_disabled=True)

    survey.relay.full_mailboxes.add("cy@example.com")
    run_batches(browser, [d, e, f], {"ask": person("Bo")})
    survey.relay.await_mail("di@example.com", "that you kept")
    tab.use_session_of(browser)
    tab.visit(f"/folders/{d}")
    tab.until("warning => document.body.innerText.includes(warning)", WARNING)

    survey.restart()
    assert WARNING in screen(tab, d) and WARNING in screen(tab, e) and "mailed" not in screen(tab, f)
    tab.use_session_of(bo)
    assert not any("mailed" in screen(tab, folder) for folder in [d, e, f])
    run_batches(bo, [d, e, f], "release")

    tab.use_session_of(browser)
    tab.visit("/folders")
    tab.click("Choose all 3")
    tab.click("Record as deleted")
    lines = tab.until("() => document.querySelector('dialog li .path') && [...document.querySelectorAll('dialog li')].map(it => it.innerText)")
    assert {line[:4]: WARNING in line for line in lines if line} == {"/p/d": True, "/p/e": True, "/p/f": False}
    tab.click("Yes, record 3 folders")
    tab.until("() => !document.querySelector('dialog')")
    assert [call("folders/one", id=folder)["standing"] for folder in [d, e, f]] == ["deleted"] * 3
