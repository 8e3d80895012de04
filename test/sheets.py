#!/usr/bin/env python3
"""Prints the built site to PDF in Chromium, since a page test doesn't split a page into sheets."""
import base64
import re
import zlib

from chromium import run_on_site

PAPERS = {"A4": (8.27, 11.69), "Letter": (8.5, 11)}
PIP = "mint.pancakes.dishes.stairs.base-saucer-locked.wheel_1-track.wheel_2-track.bay_1-tin_cell.bay_2-tin_cell.waist-swivel.body-egg.arm_1-twig_arm.arm_2-twig_arm.hand_1-whisk.hand_2-dish_brush.head-dome_head.hat-bow"
MARCONI = "mint.pancakes.dishes.dusting.stairs.music.base-saucer-locked.wheel_1-track.wheel_2-track.bay_1-lightning_jar.bay_2-tin_cell.waist-swivel.body-egg.arm_1-twig_arm.arm_2-twig_arm.hand_1-whisk.hand_2-dish_brush.head-radio.hat-propeller"
GIANT = "plum.plants.shelves.pancakes.dishes.floors.dusting.laundry.stairs.dog.socks.stories.music.base-barge.wheel_1-boot.wheel_2-boot.wheel_3-boot.wheel_4-boot.wheel_5-boot.bay_1-potato.bay_2-tin_cell.bay_3-lightning_jar.bay_4-lightning_jar.bay_5-lightning_jar.waist-mast.body-boiler.arm_1-long_arm.arm_2-girder_arm.arm_3-piston_arm.arm_4-bead_arm.arm_5-twig_arm.arm_6-noodle_arm.hand_1-bone_rod.hand_2-vacuum.hand_3-hamper.hand_4-whisk.hand_5-dish_brush.hand_6-mister.head-bookworm.hat-gramophone"


def print_by(tab, button, paper):
    """Presses the button, and prints as the dialog that it opens would, backgrounds and all."""
    tab.run("window.isAsked = false; window.print = () => { window.isAsked = true }")
    tab.click(button)
    tab.wait_until("window.isAsked")
    width, height = PAPERS[paper]
    pdf = tab.call("Page.printToPDF", paperWidth=width, paperHeight=height, printBackground=True)
    return colors_by_sheet(base64.b64decode(pdf["data"]))


def colors_by_sheet(pdf):
    """Says of each sheet whether it has a color. A gradient or a bitmap counts as one."""
    objects = dict(re.findall(rb"(\d+) 0 obj\n(.*?)\nendobj", pdf, re.S))

    def has_color(number):
        head, _, stream = objects[number].partition(b" stream\n")
        ink = zlib.decompressobj().decompress(stream) if b"/FlateDecode" in head else stream
        inks = re.findall(rb"([\d.]+) ([\d.]+) ([\d.]+) (?:rg|RG)", ink)
        used = re.findall(rb"/(?:Contents|X\d+) (\d+) 0 R", head)
        return (
            any(len(set(channels)) > 1 for channels in inks)
            or re.search(rb"/Pattern|/Subtype /Image", head) is not None
            or any(has_color(other) for other in used)
        )

    return [has_color(number) for number, body in objects.items() if re.match(rb"<</Type /Page\b", body)]


def expect(what, found, wanted):
    assert found == wanted, f"{what}: the sheets with color are {found}, and should be {wanted}"


def check(tab):
    for query in ["", f"?robot={PIP}", f"?robot={MARCONI}"]:
        tab.visit(query)
        tab.click("Keep this robot")

    tab.visit("")
    while tab.run("document.querySelectorAll('.chores :checked').length") < 12:
        tab.run("document.querySelector('.chores input:not(:checked)').click()")
    for label in ["Paint", "Color it in", "Keep this robot"]:
        tab.click(label)
    for paper in PAPERS:
        expect(f"The book on {paper}", print_by(tab, "Print my catalog", paper), [True] * 4 + [False, True])
        expect(f"One robot on {paper}", print_by(tab, "Print", paper), [False])

    for number in range(8):
        tab.visit(f"?name={'W' * 23}{number}&robot={GIANT}")
        tab.click("Keep this robot")
    for paper in PAPERS:
        expect(f"A full book on {paper}", print_by(tab, "Print my catalog", paper), [True] * 4 + [False] + [True] * 9)
        expect(f"The largest robot on {paper}", print_by(tab, "Print", paper), [True])


run_on_site(check)
