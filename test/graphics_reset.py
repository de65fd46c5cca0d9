#!/usr/bin/env python3
"""Crashes Chromium's GPU process under the built site, and expects the picture to come back.

A page test can't take a 2D canvas's pixels away, so this is a script.
"""
import json, sys, time

import chromium


def jobs(task, *gaps):
    return [{"task": task, "gap": gap} for gap in gaps]


# This is year_seven in site/src/rules/games.tests.
YEAR_SEVEN = [
    jobs("lead", 16, 34, 0),
    jobs("lead", 19, 31, 1),
    jobs("lead", 22, 28, 3),
    jobs("lead", 25, 5, 13),
    jobs("twist", 25) + jobs("lead", 7, 11),
    [],
]

with open("site/src/rules/golden/finished_game.json") as file:
    FINISHED_GAME = json.load(file)["years"]


class GpuTab(chromium.Tab):
    # With these the canvases are drawn by the GPU process, even on a machine that has no GPU.
    extra_flags = """--enable-gpu --use-gl=angle --use-angle=swiftshader --enable-unsafe-swiftshader
        --ignore-gpu-blocklist --enable-gpu-rasterization""".split()

    def picture(self, width):
        """Gives a script for every canvas's pixels, this far across, once they've had time to come."""
        time.sleep(1)
        self.wait_for_a_frame()
        return f"""[...document.querySelectorAll('canvas')].map(canvas => {{
            const pen = new OffscreenCanvas({width}, 800).getContext('2d', {{willReadFrequently: true}})
            pen.drawImage(canvas, 0, 0)
            return pen.getImageData(0, 0, {width}, 800).data
        }})"""

    def remember(self, width=1280):
        self.run(f"void (before = {self.picture(width)})")

    def is_as_before(self, width=1280):
        # Two GPU processes smooth a few edges a little differently. The smallest marker is 130 pixels.
        return self.run(f"""after = {self.picture(width)}
            after.length == before.length && after.every((bytes, canvas) =>
                bytes.filter((byte, i) => Math.abs(byte - before[canvas][i]) > 32).length < 100)""")

    def crash(self):
        self.run("heard.contextlost = heard.contextrestored = 0")
        self.send("Browser.crashGpuProcess")
        self.wait_until("heard.contextlost > 0")

    def wait_for_restoring(self):
        self.wait_until("heard.contextrestored >= heard.contextlost")

    def survives_a_reset(self, width=1280):
        self.remember(width)
        self.crash()
        self.wait_for_restoring()
        return self.is_as_before(width)


def the_gorge_and_the_childs_photo(tab):
    tab.open(YEAR_SEVEN)
    assert tab.survives_a_reset(), "the gorge didn't come back"
    tab.click("Album")
    assert tab.survives_a_reset(), "the photo didn't come back"


def a_new_photo(tab):
    tab.open(YEAR_SEVEN[:5])
    tab.click("Let the year pass")
    tab.click("Skip ahead")
    tab.wait_until("document.querySelector('.new-photo')")
    assert tab.survives_a_reset(), "it didn't come back"


def a_film(tab):
    # The long wait makes the time-lapse as long as one can be. The west bank stays the same in it.
    tab.open(FINISHED_GAME + [[]] * 20)
    tab.click("Album")
    tab.click("Watch it grow")
    assert tab.survives_a_reset(width=160), "it didn't come back"
    assert tab.run("document.body.innerText.includes('Skip ahead')"), "it ended too soon to tell"


def a_resize_and_a_full_album_while_the_graphics_are_gone(tab):
    tab.open(FINISHED_GAME)
    tab.click("Album")
    tab.remember()
    tab.click("Close")
    tab.resize(1000, 700)
    assert not tab.is_as_before(), "any picture would pass"
    tab.crash()
    tab.resize(1280, 800)
    tab.click("Album")
    tab.wait_for_restoring()
    assert tab.is_as_before(), "they didn't come back"


def a_tab_that_gets_no_frames_until_it_is_all_over(tab):
    tab.open(YEAR_SEVEN, prelude="""
        held = null
        const request = requestAnimationFrame
        requestAnimationFrame = paint => request(now => held ? held.push(paint) : paint(now))""")
    tab.remember()
    tab.run("held = []")
    tab.crash()
    tab.wait_for_restoring()
    tab.run("held.splice(0).forEach(paint => requestAnimationFrame(paint)); held = null")
    assert tab.is_as_before(), "the gorge didn't come back"


def only_the_canvases_that_are_kept_off_the_page(tab):
    # The gorge's own canvas is drawn without the GPU here, so the page hears of no loss.
    tab.open(YEAR_SEVEN, prelude="""
        const get = HTMLCanvasElement.prototype.getContext
        HTMLCanvasElement.prototype.getContext = function (kind, options) {
            return get.call(this, kind, this.id == 'gorge' ? {willReadFrequently: true} : options)
        }""")
    tab.remember()
    tab.send("Browser.crashGpuProcess")
    time.sleep(3)
    assert tab.is_as_before(), "the gorge didn't come back"


CASES = [
    the_gorge_and_the_childs_photo,
    a_new_photo,
    a_film,
    a_resize_and_a_full_album_while_the_graphics_are_gone,
    a_tab_that_gets_no_frames_until_it_is_all_over,
    only_the_canvases_that_are_kept_off_the_page,
]

sys.exit(chromium.run(CASES, GpuTab))
