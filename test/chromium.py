"""Drives Chromium, for what a scene can't see: a scene reads each run of spaces as one, and can't copy."""
import json
import os
import pathlib
import shutil
import signal
import subprocess
import tempfile
import time

from built_server import URL


class Tab:
    def __enter__(self):
        program = next(filter(None, map(shutil.which, ["chromium", "chromium-browser", "google-chrome"])), None)
        if program is None:
            pathlib.Path(os.environ["SKIP_FILE"]).write_text("Chromium isn't installed")
            raise SystemExit(0)

        # Chromium takes commands on descriptor 3 and replies on 4. It has no sandbox as root.
        self.profile = tempfile.TemporaryDirectory(ignore_cleanup_errors=True)
        flags = ["--headless", "--remote-debugging-pipe", "--no-proxy-server", "--window-size=1280,900", f"--user-data-dir={self.profile.name}"]
        command = ["sh", "-c", 'exec "$@" 3<&0 4>&1 >/dev/null 2>&1', "sh", program, *flags, *["--no-sandbox"] * (os.geteuid() == 0)]
        self.process = subprocess.Popen(command, stdin=subprocess.PIPE, stdout=subprocess.PIPE, start_new_session=True)
        self.sent, self.unread, self.session = 0, b"", {}
        target = self.send("Target.createTarget", url="about:blank")
        self.session = self.send("Target.attachToTarget", **target, flatten=True)
        self.send("Emulation.setFocusEmulationEnabled", enabled=True)
        return self

    def __exit__(self, *_):
        os.killpg(self.process.pid, signal.SIGKILL)
        self.process.wait()
        self.profile.cleanup()

    def send(self, method, **params):
        self.sent += 1
        self.process.stdin.write(json.dumps({"id": self.sent, "method": method, "params": params} | self.session).encode() + b"\0")
        self.process.stdin.flush()
        while True:
            while b"\0" not in self.unread:
                more = self.process.stdout.read1()
                assert more, "Chromium has stopped"
                self.unread += more
            message, self.unread = self.unread.split(b"\0", 1)
            reply = json.loads(message)
            if reply.get("id") == self.sent:
                return reply.get("result", {})

    def until(self, function, *arguments, before=lambda: None):
        """Calls a JavaScript function until it returns something."""
        for _ in range(600):
            before()
            reply = self.send("Runtime.evaluate", expression=f"({function})(...{json.dumps(arguments)})", returnByValue=True)
            if "exceptionDetails" not in reply and (value := reply.get("result", {}).get("value")):
                return value
            time.sleep(0.05)
        screen = self.send("Runtime.evaluate", expression="document.body.innerText")
        raise TimeoutError(f"nothing came of {function} with {arguments}: {reply}, on {screen}")

    def use_session_of(self, browser):
        """An open page would reload itself on finding another user, and undo the next visit."""
        self.send("Page.navigate", url="about:blank")
        self.until("() => location.href === 'about:blank'")
        for handler in browser.handlers:
            for cookie in getattr(handler, "cookiejar", []):
                self.send("Network.setCookie", url=URL, name=cookie.name, value=cookie.value, secure=cookie.secure)

    def visit(self, address):
        self.until("() => window.isLeft = true")
        self.send("Page.navigate", url=URL + address)
        self.until("() => !window.isLeft && !!document.querySelector('h1')")

    def click(self, label):
        self.until("""label => {
            const controls = [...document.querySelectorAll('button:enabled, input')];
            const found = controls.findLast(it => it.ariaLabel === label || it.textContent === label);
            found?.click();
            return !!found;
        }""", label)

    def enter(self, selector, send_keys, is_done):
        """A screen that has just opened may take the focus away, and the keys are then sent again."""
        def replace():
            self.until("selector => (document.querySelector(selector).select(), document.querySelector(selector).focus(), true)", selector)
            send_keys()

        return self.until(f"selector => [document.querySelector(selector).value].find({is_done})", selector, before=replace)

    def type(self, selector, text):
        self.enter(selector, lambda: self.send("Input.insertText", text=text), f"value => value === {json.dumps(text)}")

    def press(self, command):
        self.send("Input.dispatchKeyEvent", type="keyDown", commands=[command])

    def text(self, selector):
        """What's drawn, and not what's in the markup."""
        return self.until("selector => document.querySelector(selector).innerText", selector)

    def copy(self, selector):
        self.until("selector => (getSelection().selectAllChildren(document.querySelector(selector)), true)", selector)
        self.press("copy")

    def paste(self, selector):
        return self.enter(selector, lambda: self.press("paste"), "value => value !== ''")
