"""Opens the built site in Chromium, for the scripts in this folder."""
import base64, contextlib, functools, http.server, json, os, re, shutil, subprocess, tempfile
import threading, time


class QuietHandler(http.server.SimpleHTTPRequestHandler):
    def log_message(self, *_):
        pass


class Tab:
    """Drives one of Chromium's tabs over the DevTools pipe."""

    def __init__(self, browser, url):
        self.browser, self.unread, self.calls, self.session = browser, b"", 0, {}
        target = self.call("Target.createTarget", url=url)
        self.session = self.call("Target.attachToTarget", flatten=True, **target)

    def call(self, method, **params):
        self.calls += 1
        request = {"id": self.calls, "method": method, "params": params, **self.session}
        self.browser.stdin.write(json.dumps(request).encode() + b"\0")
        while True:
            while b"\0" not in self.unread:
                more = self.browser.stdout.read(1 << 20)
                assert more, "Chromium has stopped"
                self.unread += more
            message, self.unread = self.unread.split(b"\0", 1)
            reply = json.loads(message)
            if reply.get("id") == self.calls:
                return reply.get("result", {})

    def wait_for(self, expression):
        deadline = time.monotonic() + 30
        while time.monotonic() < deadline:
            reply = self.call("Runtime.evaluate", expression=expression, returnByValue=True)
            if value := reply.get("result", {}).get("value"):
                return value
            time.sleep(0.05)
        raise AssertionError(f"this never became true: {expression}")

    def click(self, name):
        self.wait_for(f"""
            [...document.querySelectorAll('button, [data-row]')]
              .find(it => [it.textContent, it.ariaLabel, it.dataset.row].includes({name!r}))
              .click(), true""")

    def pdf(self):
        """The printed pages, without their dates and the ids of their elements."""
        printed = self.call("Page.printToPDF", printBackground=True)
        return re.sub(rb"D:\d+|node\d+", b"", base64.b64decode(printed["data"]))


@contextlib.contextmanager
def open_page():
    names = [os.environ.get("CHROME"), os.environ.get("CHROME_PATH")]
    names += ["chromium", "chromium-browser", "google-chrome", "chrome-headless-shell"]
    chromium = next((name for name in names if name and shutil.which(name)), None)
    assert chromium, "this needs Chromium, as the page tests do"

    handler = functools.partial(QuietHandler, directory=os.environ["SITE"])
    server = http.server.ThreadingHTTPServer(("127.0.0.1", 0), handler)
    threading.Thread(target=server.serve_forever, daemon=True).start()

    with tempfile.TemporaryDirectory(ignore_cleanup_errors=True) as profile:
        flags = ["--headless", "--no-sandbox", "--remote-debugging-pipe", f"--user-data-dir={profile}"]

        # Chromium wants its pipe at descriptors 3 and 4, and quits when that's closed.
        command = ["sh", "-c", 'exec "$@" 3<&0 4>&1 >/dev/null 2>&1', "sh", chromium, *flags]
        pipe = subprocess.PIPE
        with subprocess.Popen(command, stdin=pipe, stdout=pipe, bufsize=0) as browser:
            yield Tab(browser, f"http://127.0.0.1:{server.server_port}/")
