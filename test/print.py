#!/usr/bin/env python3
"""Prints the crew's sheet from the built site, with a trial, a notice or any control pressed.

A page test only sees a page that has settled. This sees what the browser would put on paper.
"""
import base64, functools, http.server, json, os, re, shutil, subprocess, tempfile, threading, time

BANNER = "document.querySelector('.banner').textContent"
MARKS = "document.querySelectorAll('#drawing :is(.cross, .silent, .watch-unwatched)').length"

# All that can be pressed on the sheet's own parts of the screen, but Done, which takes a step off it.
CONTROLS = "document.querySelectorAll('.plates button, .steps button:not(.done)')"


class QuietHandler(http.server.SimpleHTTPRequestHandler):
    def log_message(self, *_):
        pass


class Tab:
    """Drives one of Chromium's tabs over the DevTools pipe."""

    def __init__(self, browser, url):
        self.browser, self.unread, self.calls, self.session = browser, b"", 0, {}
        target = self.call("Target.createTarget", url=url)
        self.session = self.call("Target.attachToTarget", flatten=True, **target)

    def call(self, method, **params):
        self.calls += 1
        request = {"id": self.calls, "method": method, "params": params, **self.session}
        self.browser.stdin.write(json.dumps(request).encode() + b"\0")
        while True:
            while b"\0" not in self.unread:
                more = self.browser.stdout.read(1 << 20)
                assert more, "Chromium has stopped"
                self.unread += more
            message, self.unread = self.unread.split(b"\0", 1)
            reply = json.loads(message)
            if reply.get("id") == self.calls:
                return reply.get("result", {})

    def wait_for(self, expression):
        deadline = time.monotonic() + 30
        while time.monotonic() < deadline:
            reply = self.call("Runtime.evaluate", expression=expression, returnByValue=True)
            if value := reply.get("result", {}).get("value"):
                return value
            time.sleep(0.05)
        raise AssertionError(f"this never became true: {expression}")

    def click(self, name):
        self.wait_for(f"""
            [...document.querySelectorAll('button, [data-row]')]
              .find(it => [it.textContent, it.ariaLabel, it.dataset.row].includes({name!r}))
              .click(), true""")

    def pdf(self):
        """The printed pages, without their dates and the ids of their elements."""
        printed = self.call("Page.printToPDF", printBackground=True)
        return re.sub(rb"D:\d+|node\d+", b"", base64.b64decode(printed["data"]))


def check(tab):
    for name in ["raven", "Repoint to Cinder Knob", "Procedure"]:
        tab.click(name)
    tab.wait_for("document.querySelectorAll('.steps li').length == 1")
    plain = tab.pdf()

    tab.click("Knock out Rime Ridge")
    trial_shows = f"{BANNER}.includes('Trial without Rime Ridge') && {MARKS} > 0"
    tab.wait_for(trial_shows)
    assert tab.pdf() == plain, "a trial changes what the browser's own Print gives"
    tab.wait_for(trial_shows)

    tab.wait_for(f"window.print = () => {{ window.printed = [{BANNER}, {MARKS}] }}, true")
    tab.click("Print")
    banner, marks = tab.wait_for("window.printed")
    assert "Every instrument reports." in banner and marks == 0, (banner, marks)
    tab.wait_for(trial_shows)

    for i, name in enumerate(tab.wait_for(f"[...{CONTROLS}].map(it => it.ariaLabel ?? it.textContent)")):
        tab.wait_for(f"{CONTROLS}[{i}].click(), true")
        assert tab.pdf() == plain, f"pressing {name!r} changes the sheet"

    tab.wait_for("localStorage['kaldra.shelf'] = 'not a list', location.reload(), true")
    tab.wait_for("document.querySelector('.toast')?.textContent.includes('whole list')")
    tab.click("Procedure")
    tab.wait_for("document.querySelectorAll('.steps li').length == 1")
    assert tab.pdf() == plain, "a notice changes the sheet"

    tab.click("Done with step 1")
    tab.wait_for("document.querySelectorAll('.entries tbody tr').length == 1")
    assert tab.pdf() != plain, "a step that's done is still on the sheet"


def main():
    names = [os.environ.get("CHROME"), os.environ.get("CHROME_PATH")]
    names += ["chromium", "chromium-browser", "google-chrome", "chrome-headless-shell"]
    chromium = next((name for name in names if name and shutil.which(name)), None)
    assert chromium, "this needs Chromium, as the page tests do"

    handler = functools.partial(QuietHandler, directory=os.environ["SITE"])
    server = http.server.ThreadingHTTPServer(("127.0.0.1", 0), handler)
    threading.Thread(target=server.serve_forever, daemon=True).start()

    with tempfile.TemporaryDirectory(ignore_cleanup_errors=True) as profile:
        flags = ["--headless", "--no-sandbox", "--remote-debugging-pipe", f"--user-data-dir={profile}"]

        # Chromium wants its pipe at descriptors 3 and 4, and quits when that's closed.
        command = ["sh", "-c", 'exec "$@" 3<&0 4>&1 >/dev/null 2>&1', "sh", chromium, *flags]
        pipe = subprocess.PIPE
        with subprocess.Popen(command, stdin=pipe, stdout=pipe, bufsize=0) as browser:
            check(Tab(browser, f"http://127.0.0.1:{server.server_port}/"))


main()
