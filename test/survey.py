"""What every script here runs on: a survey on the built server, and the steps that they share."""
import os
import re
import shutil
import subprocess
import tempfile
import time

from built_server import URL, browser, call, new_browser
from relay import Relay

PASSWORD = "a-long-password"  # The account in data/saved-0003.tar.gz has this too.
LONGEST_NOTE = "\N{SATELLITE}" * 500


class Survey:
    """Within this, the server is running, and a plain `call` is the admin's.

    It starts empty, or with a copy of `saved`, which is a data folder or an archive of one. With no relay, its mail is
    dropped and nobody can join, but the script doesn't spend its own time on taking hundreds of mails.
    """

    def __init__(self, has_relay=True, saved=None, admin="admin@example.com"):
        self.relay, self.saved, self.admin = Relay() if has_relay else None, saved, admin

    def __enter__(self):
        self.folder = tempfile.TemporaryDirectory()
        self.data = self.folder.name
        if self.saved and os.path.isdir(self.saved):
            shutil.copytree(self.saved, self.data, dirs_exist_ok=True)
        elif self.saved:
            shutil.unpack_archive(self.saved, self.data)
        try:
            self.start(self.admin)
            sign_in(self.admin, browser)
        except BaseException:
            self.__exit__()
            raise
        return self

    def __exit__(self, *_):
        self.kill()
        self.folder.cleanup()

    def start(self, admin):
        settings = {"DATA": self.data, "ADMIN_EMAIL": admin, "ADMIN_PASSWORD": PASSWORD} | (self.relay.settings if self.relay else {})
        self.server = subprocess.Popen([os.environ["PROGRAM"]], env=os.environ | settings, stderr=subprocess.DEVNULL)
        for _ in range(300):
            try:
                browser.open(f"{URL}/healthz", timeout=5)
                return
            except OSError:
                time.sleep(0.1)
        raise TimeoutError("the server didn't start")

    def stop(self):
        self.server.terminate()
        self.server.wait()

    def kill(self):
        self.server.kill()
        self.server.wait()

    def restart(self, admin=None):
        """This is a crash. Naming another admin gives them an account, with no need for mail."""
        self.kill()
        self.start(admin or self.admin)

    def join(self, name):
        member, form = new_browser(), person(name) | {"password": PASSWORD}
        call("account/join", by=member, **form, code=None)  # The first call only mails a code.
        code = re.match(r"\S+", self.relay.await_mail(form["email"], "Your code to join"))[0]
        call("account/join", by=member, **form, code=code)
        return member


def let_short_scripts_finish():
    """Scripts run side by side, so one that keeps the disk and the cores busy, or opens Chromium, begins with this.

    large_batch.py and large_update.py have deadlines, and under load play.sh can lose a race with Chromium's exit.
    """
    time.sleep(6)


def sign_in(email, member=None):
    member = member or new_browser()
    call("account/sign_in", by=member, email=email, password=PASSWORD)
    return member


def person(name):
    return {"name": name, "email": f"{name.lower()}@example.com"}


def query(search="", filter="", sort=""):
    return {"search": search, "filter": filter, "sort": sort, "page": 1, "page_size": 25}


def parts(items, size=5_000):
    return [items[at:at + size] for at in range(0, len(items), size)]


def path(n):
    return f"/projects/group-{n % 50}/run-{n}"


def import_whole(headings, lines):
    text = "\n".join([headings, *lines])
    ready = [line["number"] for line in call("importing/preview", text=text)["lines"] if not line.get("problem")]
    assert len(ready) == len(lines)
    call("importing/run", text=text, ready=ready)


def list_numbered(numbers, name_for, description):
    """Each folder has 1 GB."""
    for part in parts(numbers):
        import_whole("path,size,email,description", [f"{path(n)},1 GB,{name_for(n)}@example.com,{description}" for n in part])


def list_for(name, numbers):
    list_numbered(numbers, lambda n: name, "d" * 60)


def list_twenty_thousand(for_ann=0):
    """The first of them wait on Ann, and the rest on 700 others."""
    list_numbered(range(20_000), lambda n: "ann" if n < for_ann else f"user{n % 700}", "data " * 40)


def scan(numbers, gigabytes):
    """A sheet that gives these folders a new size."""
    return "\n".join(["path,size", *(f"{path(n)},{gigabytes} GB" for n in numbers)])


def confirmation(text, preview):
    """The arguments of importing/run, for a sheet that only updates."""
    return {"text": text, "ready": [], "is_updating": True, "fingerprint": preview["fingerprint"]}


def import_updates(text):
    """Returns the preview that it confirmed."""
    preview = call("importing/preview", text=text, is_updating=True)
    call("importing/run", **confirmation(text, preview))
    return preview


def question_ids(member):
    return [question["version"]["id"] for question in call("folders/my_questions", by=member)]


def run_batches(member, ids, action, note="", size=5_000):
    for part in parts(ids, size):
        call("batch/confirm", by=member, seen=call("batch/preview", by=member, chosen=part, action=action), action=action, note=note)


def totals(ask=call):
    """The folders and the megabytes under each status that has any."""
    tallies = {status: (tally["folders"], tally["megabytes"]) for status, tally in ask("overview/get")["totals"].items()}
    return {status: tally for status, tally in tallies.items() if tally != (0, 0)}
