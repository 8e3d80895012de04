#!/usr/bin/env python3
"""Prints the built site to PDF in Chromium, since a page test doesn't split a page into sheets."""
import base64
import functools
import http.server
import json
import os
import re
import shutil
import signal
import subprocess
import sys
import tempfile
import threading
import time
import zlib

PAPERS = {"A4": (8.27, 11.69), "Letter": (8.5, 11)}
PIP = "mint.pancakes.dishes.stairs.base-saucer-locked.wheel_1-track.wheel_2-track.bay_1-tin_cell.bay_2-tin_cell.waist-swivel.body-egg.arm_1-twig_arm.arm_2-twig_arm.hand_1-whisk.hand_2-dish_brush.head-dome_head.hat-bow"
MARCONI = "mint.pancakes.dishes.dusting.stairs.music.base-saucer-locked.wheel_1-track.wheel_2-track.bay_1-lightning_jar.bay_2-tin_cell.waist-swivel.body-egg.arm_1-twig_arm.arm_2-twig_arm.hand_1-whisk.hand_2-dish_brush.head-radio.hat-propeller"
GIANT = "plum.plants.shelves.pancakes.dishes.floors.dusting.laundry.stairs.dog.socks.stories.music.base-barge.wheel_1-boot.wheel_2-boot.wheel_3-boot.wheel_4-boot.wheel_5-boot.bay_1-potato.bay_2-tin_cell.bay_3-lightning_jar.bay_4-lightning_jar.bay_5-lightning_jar.waist-mast.body-boiler.arm_1-long_arm.arm_2-girder_arm.arm_3-piston_arm.arm_4-bead_arm.arm_5-twig_arm.arm_6-noodle_arm.hand_1-bone_rod.hand_2-vacuum.hand_3-hamper.hand_4-whisk.hand_5-dish_brush.hand_6-mister.head-bookworm.hat-gramophone"


class Tab:
    """A tab that's driven by the DevTools protocol, which Chromium speaks on files 3 and 4."""

    def __init__(self, chromium, profile, site):
        flags = ["--headless", "--no-sandbox", "--remote-debugging-pipe", f"--user-data-dir={profile}"]
        self.browser = subprocess.Popen(
            ["sh", "-c", 'exec "$@" 3<&0 4>&1 </dev/null >/dev/null 2>&1', "sh", chromium, *flags],
            stdin=subprocess.PIPE,
            stdout=subprocess.PIPE,
        )
        self.site, self.unread, self.calls, self.session = site, b"", 0, {}
        target = self.call("Target.createTarget", url="about:blank")
        self.session = self.call("Target.attachToTarget", **target, flatten=True)

    def call(self, method, **params):
        self.calls += 1
        message = {"id": self.calls, "method": method, "params": params, **self.session}
        self.browser.stdin.write(json.dumps(message).encode() + b"\0")
        self.browser.stdin.flush()
        while True:
            while b"\0" not in self.unread:
                self.unread += self.browser.stdout.read1() or sys.exit("Chromium has stopped.")
            text, self.unread = self.unread.split(b"\0", 1)
            reply = json.loads(text)
            if reply.get("id") == self.calls:
                return reply["result"]

    def run(self, script):
        reply = self.call("Runtime.evaluate", expression=script, returnByValue=True)
        assert "exceptionDetails" not in reply, reply
        return reply["result"].get("value")

    def wait_until(self, condition):
        while not self.run(condition):
            time.sleep(0.02)

    def visit(self, query):
        self.run("window.isOld = true")
        self.call("Page.navigate", url=self.site + query)
        self.wait_until("!window.isOld && !!document.querySelector('.news')")

    def click(self, label):
        found = f"[...document.querySelectorAll('button, label')].find(it => it.textContent.trim() == '{label}')"
        self.wait_until(f"!!{found}")
        self.run(f"{found}.click()")

    def print_by(self, button, paper):
        """Presses the button, and prints as the dialog that it opens would, backgrounds and all."""
        self.run("window.isAsked = false; window.print = () => { window.isAsked = true }")
        self.click(button)
        self.wait_until("window.isAsked")
        width, height = PAPERS[paper]
        pdf = self.call("Page.printToPDF", paperWidth=width, paperHeight=height, printBackground=True)
        return colors_by_sheet(base64.b64decode(pdf["data"]))

    def close(self):
        self.browser.stdin.close()
        self.browser.wait()


def colors_by_sheet(pdf):
    """Says of each sheet whether it has a color. A gradient or a bitmap counts as one."""
    objects = dict(re.findall(rb"(\d+) 0 obj\n(.*?)\nendobj", pdf, re.S))

    def has_color(number):
        head, _, stream = objects[number].partition(b" stream\n")
        ink = zlib.decompressobj().decompress(stream) if b"/FlateDecode" in head else stream
        inks = re.findall(rb"([\d.]+) ([\d.]+) ([\d.]+) (?:rg|RG)", ink)
        used = re.findall(rb"/(?:Contents|X\d+) (\d+) 0 R", head)
        return (
            any(len(set(channels)) > 1 for channels in inks)
            or re.search(rb"/Pattern|/Subtype /Image", head) is not None
            or any(has_color(other) for other in used)
        )

    return [has_color(number) for number, body in objects.items() if re.match(rb"<</Type /Page\b", body)]


def expect(what, found, wanted):
    assert found == wanted, f"{what}: the sheets with color are {found}, and should be {wanted}"


def check(tab):
    for query in ["", f"?robot={PIP}", f"?robot={MARCONI}"]:
        tab.visit(query)
        tab.click("Keep this robot")

    tab.visit("")
    while tab.run("document.querySelectorAll('.chores :checked').length") < 12:
        tab.run("document.querySelector('.chores input:not(:checked)').click()")
    for label in ["Paint", "Color it in", "Keep this robot"]:
        tab.click(label)
    for paper in PAPERS:
        expect(f"The book on {paper}", tab.print_by("Print my catalog", paper), [True] * 4 + [False, True])
        expect(f"One robot on {paper}", tab.print_by("Print", paper), [False])

    for number in range(8):
        tab.visit(f"?name={'W' * 23}{number}&robot={GIANT}")
        tab.click("Keep this robot")
    for paper in PAPERS:
        expect(f"A full book on {paper}", tab.print_by("Print my catalog", paper), [True] * 4 + [False] + [True] * 9)
        expect(f"The largest robot on {paper}", tab.print_by("Print", paper), [True])


class QuietFiles(http.server.SimpleHTTPRequestHandler):
    def log_message(self, *_):
        pass


def main():
    names = [os.environ.get("CHROME"), os.environ.get("CHROME_PATH"), "chromium", "google-chrome"]
    chromium = next((name for name in names if name and shutil.which(name)), None)
    if chromium is None:
        with open(os.environ["SKIP_FILE"], "w") as reason:
            return reason.write("It needs Chromium.")

    # Chromium stops when its pipe closes, so this ends them both.
    signal.alarm(300)
    files = functools.partial(QuietFiles, directory=os.environ["SITE"])
    server = http.server.ThreadingHTTPServer(("127.0.0.1", 0), files)
    threading.Thread(target=server.serve_forever, daemon=True).start()
    with tempfile.TemporaryDirectory(ignore_cleanup_errors=True) as profile:
        tab = Tab(chromium, profile, f"http://127.0.0.1:{server.server_port}/")
        try:
            check(tab)
        finally:
            tab.close()


main()
