"""A survey on the built server, with members who join by mail, for the scripts that grow long trails."""
import re
import tempfile
import time

from built_server import call, import_whole, new_browser, start
from relay import Relay

PASSWORD = "a-long-password"
LONGEST_NOTE = "\N{SATELLITE}" * 500

# Scripts run side by side. Those that import this keep the disk and the cores busy, so they let the short ones go
# first: two of those have deadlines, and under load play.sh can lose a race with Chromium's exit.
time.sleep(6)


def person(name):
    return {"name": name, "email": f"{name.lower()}@example.com"}


def query(search="", filter="", sort=""):
    return {"search": search, "filter": filter, "sort": sort, "page": 1, "page_size": 25}


def parts(items, size=5_000):
    return [items[at:at + size] for at in range(0, len(items), size)]


def path(n):
    return f"/projects/group-{n % 50}/run-{n}"


def list_for(name, numbers):
    """Each folder has 1 GB, and a description of 60 characters."""
    for part in parts(numbers):
        import_whole("path,size,email,description", [f"{path(n)},1 GB,{name}@example.com,{'d' * 60}" for n in part])


def question_ids(member):
    return [question["version"]["id"] for question in call("folders/my_questions", by=member)]


def act(member, ids, action, note="", size=5_000):
    for part in parts(ids, size):
        call("batch/confirm", by=member, seen=call("batch/preview", by=member, chosen=part, action=action), action=action, note=note)


class Survey:
    """Within this, a plain `call` is Admin's."""

    def __enter__(self):
        self.folder, self.relay = tempfile.TemporaryDirectory(), Relay()
        self.server = start(self.folder.name, **self.relay.settings)
        call("account/sign_in", email="admin@example.com", password=PASSWORD)
        return self

    def __exit__(self, *_):
        self.kill()
        self.folder.cleanup()

    def kill(self):
        self.server.kill()
        self.server.wait()

    def restart(self):
        self.kill()
        self.server = start(self.folder.name, **self.relay.settings)

    def join(self, name):
        member, form = new_browser(), person(name) | {"password": PASSWORD}
        try:
            call("account/join", by=member, **form, code=None)
        except SystemExit:
            pass  # The first call only mails a code.
        code = re.match(r"\S+", self.relay.await_mail(form["email"], "Your code to join"))[0]
        call("account/join", by=member, **form, code=code)
        return member
