"""Drives the built site in Chromium, for the scripts that check what a page test can't."""
import functools
import http.server
import json
import os
import shutil
import signal
import subprocess
import sys
import tempfile
import threading
import time


class Tab:
    """A tab that's driven by the DevTools protocol, which Chromium speaks on files 3 and 4."""

    def __init__(self, chromium, profile, site):
        flags = ["--headless", "--no-sandbox", "--remote-debugging-pipe", f"--user-data-dir={profile}"]
        self.browser = subprocess.Popen(
            ["sh", "-c", 'exec "$@" 3<&0 4>&1 </dev/null >/dev/null 2>&1', "sh", chromium, *flags],
            stdin=subprocess.PIPE,
            stdout=subprocess.PIPE,
        )
        self.site, self.unread, self.calls, self.session = site, b"", 0, {}
        target = self.call("Target.createTarget", url="about:blank")
        self.session = self.call("Target.attachToTarget", **target, flatten=True)

    def call(self, method, **params):
        self.calls += 1
        message = {"id": self.calls, "method": method, "params": params, **self.session}
        self.browser.stdin.write(json.dumps(message).encode() + b"\0")
        self.browser.stdin.flush()
        while True:
            while b"\0" not in self.unread:
                self.unread += self.browser.stdout.read1() or sys.exit("Chromium has stopped.")
            text, self.unread = self.unread.split(b"\0", 1)
            reply = json.loads(text)
            if reply.get("id") == self.calls:
                return reply["result"]

    def run(self, script):
        reply = self.call("Runtime.evaluate", expression=script, returnByValue=True)
        assert "exceptionDetails" not in reply, reply
        return reply["result"].get("value")

    def wait_until(self, condition):
        while not self.run(condition):
            time.sleep(0.02)

    def visit(self, query):
        self.run("window.isOld = true")
        self.call("Page.navigate", url=self.site + query)
        self.wait_until("!window.isOld && !!document.querySelector('.news')")

    def click(self, label):
        found = f"[...document.querySelectorAll('button, label')].find(it => it.textContent.trim() == '{label}')"
        self.wait_until(f"!!{found}")
        self.run(f"{found}.click()")

    def close(self):
        self.browser.stdin.close()
        self.browser.wait()


class QuietFiles(http.server.SimpleHTTPRequestHandler):
    def log_message(self, *_):
        pass


def run_on_site(check):
    """Serves the built site, and calls `check` with a tab."""
    names = [os.environ.get("CHROME"), os.environ.get("CHROME_PATH"), "chromium", "google-chrome"]
    chromium = next((name for name in names if name and shutil.which(name)), None)
    if chromium is None:
        with open(os.environ["SKIP_FILE"], "w") as reason:
            return reason.write("It needs Chromium.")

    # Chromium stops when its pipe closes, so this ends them both.
    signal.alarm(300)
    files = functools.partial(QuietFiles, directory=os.environ["SITE"])
    server = http.server.ThreadingHTTPServer(("127.0.0.1", 0), files)
    threading.Thread(target=server.serve_forever, daemon=True).start()
    with tempfile.TemporaryDirectory(ignore_cleanup_errors=True) as profile:
        tab = Tab(chromium, profile, f"http://127.0.0.1:{server.server_port}/")
        try:
            check(tab)
        finally:
            tab.close()
