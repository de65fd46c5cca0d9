#!/usr/bin/env python3
"""Clicks a place with each of the mouse's buttons, and expects only the left one to do a job.

A page test has no middle button, so this is a script.
"""
import json, sys

import chromium

# D1 is the deck's first place. This is its middle in a window of 1280 by 800.
D1, D1_MIDDLE = 16, {"x": 309, "y": 392}


def click_d1(tab, button):
    """Returns the jobs that are then saved, and the days that are then shown."""
    tab.send("Input.dispatchMouseEvent", type="mouseMoved", **D1_MIDDLE)
    for step in ["mousePressed", "mouseReleased"]:
        tab.send("Input.dispatchMouseEvent", type=step, button=button, clickCount=1, **D1_MIDDLE)
    tab.wait_for_a_frame()
    diary = json.loads(tab.run("localStorage.diary"))
    return diary["jobs"], tab.run("document.querySelector('.days').textContent")


def only_the_left_button_does_a_job(tab):
    tab.open([])
    for button in ["right", "middle"]:
        assert click_d1(tab, button) == ([], "6 days left"), f"the {button} button did a job"
    led = [{"task": "lead", "gap": D1}]
    assert click_d1(tab, "left") == (led, "4 days left"), "the left button didn't lead D1"


sys.exit(chromium.run([only_the_left_button_does_a_job]))
