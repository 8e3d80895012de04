#!/usr/bin/env python3
"""Presses "Copy link" in a Chromium that refuses the clipboard, which a page test never does."""
from chromium import run_on_site

TOASTS = "document.querySelector('.toasts')?.innerText.trim()"


def check(tab):
    tab.visit("")
    tab.call("Browser.setPermission", permission={"name": "clipboard-write"}, setting="denied")
    tab.click("Copy link")
    tab.wait_until(TOASTS)
    said = tab.run(TOASTS)
    assert said.startswith("This browser wouldn't copy it. The link is in the address bar."), said


run_on_site(check)
