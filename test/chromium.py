"""Drives Chromium itself, for the scripts that need what a page test's tab can't do."""
import contextlib, copy, functools, http.server, itertools, json, os, shutil, subprocess, sys
import tempfile, threading, time


def skip(reason):
    with open(os.environ["SKIP_FILE"], "w") as file:
        file.write(reason)
    sys.exit(0)


def wait_until(is_done, fault):
    """Ends the script with `fault()` if this takes over 30 seconds."""
    deadline = time.time() + 30
    while not is_done():
        if time.time() > deadline:
            sys.exit(fault())
        time.sleep(0.1)


class Tab:
    """Speaks the DevTools protocol, which Chromium reads from descriptor 3 and writes to 4."""

    def __init__(self, chromium, profile, origin):
        self.process = subprocess.Popen(
            ["sh", "-c", 'exec "$@" 3<&0 4>&1 >/dev/null 2>&1', "sh", chromium, "--headless",
             "--no-sandbox", "--mute-audio", "--remote-debugging-pipe", f"--user-data-dir={profile}"],
            stdin=subprocess.PIPE, stdout=subprocess.PIPE)
        self.origin, self.ids = origin, itertools.count()
        self.attach()

    def attach(self):
        self.session = {}
        target = self.call("Target.createTarget", url="about:blank", newWindow=True)
        self.session = self.call("Target.attachToTarget", flatten=True, **target)

    def another(self):
        """A second tab of the same browser, in a window of its own."""
        other = copy.copy(self)
        other.attach()
        return other

    def call(self, method, **params):
        request = {"id": next(self.ids), "method": method, "params": params, **self.session}
        self.process.stdin.write(json.dumps(request).encode() + b"\0")
        self.process.stdin.flush()
        while True:
            message = bytearray()
            while (byte := self.process.stdout.read(1)) != b"\0":
                message += byte or sys.exit("Chromium has gone")
            if (reply := json.loads(message)).get("id") == request["id"]:
                return reply.get("result", {})

    def run(self, script):
        reply = self.call("Runtime.evaluate", expression=script, awaitPromise=True, returnByValue=True)
        return reply.get("result", {}).get("value")

    def expect(self, query, label):
        """Waits for the page at this query to have this label on its camera's button."""
        script = "location.search + ' ' + document.querySelector('#shutter')?.textContent"
        wait_until(lambda: self.run(script) == f"{query} {label}",
                   lambda: f"expected {query} {label}, but saw {self.run(script)}")

    def open(self, query):
        self.call("Page.navigate", url=f"{self.origin}/{query}")
        self.expect(query, "Start the timer")

    def close(self):
        self.process.stdin.close()
        self.process.wait(30)


@contextlib.contextmanager
def open_tab():
    """Serves the built site, and gives a blank tab in a fresh browser."""
    chromium = os.environ.get("CHROME_PATH") or shutil.which("chromium") or skip("there's no Chromium")
    files = functools.partial(http.server.SimpleHTTPRequestHandler, directory=os.environ["SITE"])
    server = http.server.ThreadingHTTPServer(("127.0.0.1", 0), files)
    threading.Thread(target=server.serve_forever, daemon=True).start()
    with tempfile.TemporaryDirectory(ignore_cleanup_errors=True) as profile:
        tab = Tab(chromium, profile, f"http://127.0.0.1:{server.server_port}")
        try:
            yield tab
        finally:
            tab.close()
