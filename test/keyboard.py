#!/usr/bin/env python3
"""Inserts text as a phone's keyboard does, which a page test can't, through Chromium's protocol."""
import contextlib
import functools
import http.server
import itertools
import json
import os
import shutil
import signal
import subprocess
import sys
import tempfile
import threading
import time

REFUSAL = "That’s more than one line. Paste it into Edit as text."
ENTRY = "#entry"
CORRECTION = "[aria-label='Possession 1']"
LINE_BREAKS = ["\n", "\r\n", "\r", "\v", "\f", "\x85", "\u2028", "\u2029"]


class QuietHandler(http.server.SimpleHTTPRequestHandler):
    def log_message(self, *_):
        pass


class Tab:
    def __init__(self, browser, address):
        self.browser, self.unread, self.last_id, self.session = browser, b"", 0, {}
        target = self.call("Target.createTarget", url=address)
        self.session = self.call("Target.attachToTarget", flatten=True, **target)
        self.call("Emulation.setFocusEmulationEnabled", enabled=True)

    def call(self, method, **params):
        self.last_id += 1
        request = {"id": self.last_id, "method": method, "params": params, **self.session}
        self.browser.stdin.write(json.dumps(request).encode() + b"\0")
        self.browser.stdin.flush()
        while True:
            while b"\0" not in self.unread:
                self.unread += self.browser.stdout.read1() or sys.exit("Chromium has stopped")
            message, self.unread = self.unread.split(b"\0", 1)
            reply = json.loads(message)
            if reply.get("id") == self.last_id:
                return reply.get("result") or {}

    def run(self, code):
        reply = self.call("Runtime.evaluate", expression=code, returnByValue=True)
        return reply.get("result", {}).get("value")

    def on(self, selector, code):
        """Waits for the element, and reads or calls a member of it."""
        element = f"document.querySelector({json.dumps(selector)})"
        while not self.run(f"{element} != null"):
            time.sleep(0.05)
        return self.run(f"{element}.{code}")

    def texts(self, selector):
        elements = f"[...document.querySelectorAll({json.dumps(selector)})]"
        return self.run(f"{elements}.map(it => it.innerText.trim().split(/\\s+/).join(' '))")

    def insert(self, text):
        self.call("Input.insertText", text=text)

    def compose(self, text):
        """As dictation does, this shows the text first and then commits it."""
        self.call("Input.imeSetComposition", text=text, selectionStart=0, selectionEnd=0)
        self.insert(text)

    def press_enter(self):
        for kind in ["keyDown", "keyUp"]:
            self.call("Input.dispatchKeyEvent", type=kind, key="Enter", text="\r")

    def fill(self, field, text):
        self.on(field, "focus()")
        self.on(field, "select()")
        self.insert(text)


@contextlib.contextmanager
def open_page(chromium):
    handler = functools.partial(QuietHandler, directory=os.environ["SITE"])
    server = http.server.ThreadingHTTPServer(("127.0.0.1", 0), handler)
    threading.Thread(target=server.serve_forever, daemon=True).start()
    with tempfile.TemporaryDirectory(ignore_cleanup_errors=True) as profile:
        # Chromium listens on descriptor 3, and answers on 4.
        command = ["sh", "-c", 'exec "$@" 3<&0 4>&1 >/dev/null 2>&1', "sh", chromium, "--headless"]
        command += ["--no-sandbox", "--remote-debugging-pipe", f"--user-data-dir={profile}"]
        with subprocess.Popen(command, stdin=subprocess.PIPE, stdout=subprocess.PIPE) as browser:
            try:
                yield Tab(browser, f"http://127.0.0.1:{server.server_port}/")
            finally:
                browser.terminate()


def expect(what, read, expected):
    """The page draws a moment after an event, so this gives it time to."""
    deadline = time.monotonic() + 10
    while (found := read()) != expected:
        if time.monotonic() > deadline:
            sys.exit(f"{what}: expected {expected}, and found {found}")
        time.sleep(0.02)


def state(tab, field):
    return tab.on(field, "value"), tab.texts("[role=alert]"), tab.texts(".log li .number")


def check_every_way(tab, field):
    """Two lines are refused, and one isn't, even if the field already has a part of them."""
    parts = [("", "4 8 10_7 9 shot", ""), ("4 8 10", "_7 9 shot", ""), ("", "4 8 10_", "7 9 shot")]
    for send, gap, (before, template, after) in itertools.product(
        [tab.insert, tab.compose], LINE_BREAKS + [" "], parts
    ):
        tab.fill(field, f"{before}99{after}")
        expect("no advice", lambda: tab.texts("[role=alert]"), [])
        tab.on(field, f"setSelectionRange({len(before)}, {len(before) + 2})")
        text = template.replace("_", gap)
        send(text)
        outcome = ("4 8 10 7 9 shot", []) if gap == " " else (f"{before}99{after}", [REFUSAL])
        what = f"{send.__name__} {text!r} between {before!r} and {after!r} in {field}"
        expect(what, lambda: state(tab, field), (*outcome, ["1."]))


def check_field(tab, field):
    check_every_way(tab, field)

    tab.fill(field, "2 ")
    tab.insert("4 8 10\n7 9 shot")
    expect(f"two lines in {field}", lambda: state(tab, field), ("2 ", [REFUSAL], ["1."]))

    tab.fill(field, "4 8 shot\n")
    tab.press_enter()
    expect(f"one line in {field}", lambda: tab.texts(".log .chain")[:1], ["4 8 shot"])


def main():
    names = [os.environ.get("CHROME"), os.environ.get("CHROME_PATH"), "chromium", "google-chrome"]
    chromium = next(filter(None, map(shutil.which, filter(None, names))), None)
    if chromium is None:
        sys.exit("Chromium wasn't found. Put it on PATH, or set CHROME_PATH.")

    signal.signal(signal.SIGALRM, lambda *_: sys.exit("this took too long"))
    signal.alarm(240)
    with open_page(chromium) as tab:
        tab.fill(ENTRY, "7 loss")
        tab.press_enter()
        tab.on("[aria-label='Correct possession 1']", "click()")
        check_field(tab, CORRECTION)
        check_field(tab, ENTRY)
        expect("the match", lambda: tab.texts(".log .chain"), ["4 8 shot", "4 8 shot"])


main()
