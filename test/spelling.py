#!/usr/bin/env python3
"""Takes oddly spelled paths through each screen, dialog and message that names one, and the download and the mail."""
import csv
import random

from built_server import browser, call
from chromium import Tab
from survey import Survey, import_whole, let_short_scripts_finish, query

# Wherever the markup has the path, this gives what's drawn there.
DRAWN = """(path, scope) => {
    const holders = [...document.querySelectorAll(`${scope} *`)].filter(it => it.textContent.includes(path) && it.checkVisibility());
    const innermost = holders.filter(it => !holders.some(other => other !== it && it.contains(other)));
    return innermost.length > 0 && innermost.map(it => it.innerText);
}"""

PIECES = ["  ", "   ", " / ", ",-", ";=", ",@", '"', "'", "<b>", "&amp;", "é", "Ab", "\u3000", "w" * 150]
misspelled = set()


def draw_paths():
    """Each has every piece, in some order."""
    rng = random.Random(1)
    return [f"/{n}/" + "x".join(["", *rng.sample(PIECES, len(PIECES)), ""]) for n in range(2)]


def check(tab, place, path, scope="body"):
    if not all(path in drawn for drawn in tab.until(DRAWN, path, scope)):
        misspelled.add(place)


def check_screens(tab, addresses, path):
    for address in addresses:
        tab.visit(address)
        check(tab, address, path)


def check_dialogs(tab, address, buttons, path):
    for button in buttons:
        tab.visit(address)
        tab.click(button)
        check(tab, button, path, "dialog")


def check_listing_again(tab, path):
    tab.visit("/import")
    tab.type("textarea", f"path\tsize\temail\n{path}/inner\t1 GB\tbo@example.com")
    tab.click("Check it")
    check(tab, "an import's preview", path, "table")

    tab.visit("/new-folder")
    for name, text in {"path": path, "details.size": "1 GB", "last_user.email": "bo@example.com", "last_user.name": "Bo"}.items():
        tab.type(f"input[name='{name}']", text)
    tab.click("List it and ask")
    check(tab, "the form's refusal", path, "form")


def check_pasting(tab, path):
    tab.visit("/folders")
    tab.click("Paste paths")
    tab.type("dialog textarea", f"{path}\n{path}/unlisted")
    tab.click("Choose them")
    check(tab, "a paste's report", path, "dialog")
    tab.click("Done")
    tab.click("Record as deleted")
    check(tab, "a batch's preview", path, "dialog")


def check_staff_screens(tab, path, folder):
    check_screens(tab, ["/folders", folder], path)
    if tab.until("() => document.title").replace("\N{NO-BREAK SPACE}", " ") != path:
        misspelled.add("the tab's title")
    check_dialogs(tab, folder, ["Take off the list", "Correct details", "Ask someone new"], path)
    check_listing_again(tab, path)
    if path not in [row["path"] for row in csv.DictReader(call("catalog/sheet", query=query()).splitlines())]:
        misspelled.add("the download")


let_short_scripts_finish()
with Tab() as tab, Survey() as survey:
    for number, path in enumerate(draw_paths()):
        name = f"member{number}"
        import_whole("path\tsize\temail", [f"{path}\t1 GB\t{name}@example.com"])
        member = survey.join(name)
        if path not in survey.relay.await_mail(f"{name}@example.com", "question for you"):
            misspelled.add("the mail")
        [question] = call("folders/my_questions", by=member)
        folder = f"/folders/{question['version']['id']}"

        tab.use_session_of(browser)
        check_staff_screens(tab, path, folder)

        tab.use_session_of(member)
        check_screens(tab, ["/questions", "/trails"], path)
        check_dialogs(tab, "/questions", ["Keep it", "It can go", "Ask someone else"], path)
        call("answers/give", by=member, seen=question["version"], answer="release", note="")
        check_dialogs(tab, folder, ["Take back my answer"], path)

        tab.use_session_of(browser)
        check_screens(tab, ["/overview"], path)
        check_dialogs(tab, folder, ["Record as deleted"], path)
        check_pasting(tab, path)

assert not misspelled, sorted(misspelled)
