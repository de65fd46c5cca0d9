#!/usr/bin/env python3
"""Crashes Chromium's GPU process under the built site, and expects the picture to come back.

A page test can't take a 2D canvas's pixels away, so this speaks to DevTools over a pipe.
"""
import functools, http.server, json, os, shutil, signal, subprocess, sys, tempfile, threading, time
from concurrent.futures import ThreadPoolExecutor

CHROMIUM = os.environ.get("CHROME_PATH") or shutil.which("chromium")

# With these the canvases are drawn by the GPU process, even on a machine that has no GPU.
FLAGS = """--headless --no-sandbox --remote-debugging-pipe --enable-gpu --use-gl=angle
  --use-angle=swiftshader --enable-unsafe-swiftshader --ignore-gpu-blocklist
  --enable-gpu-rasterization""".split()


def jobs(task, *gaps):
    return [{"task": task, "gap": gap} for gap in gaps]


# This is year_seven in site/src/rules/games.tests.
YEAR_SEVEN = [
    jobs("lead", 16, 34, 0),
    jobs("lead", 19, 31, 1),
    jobs("lead", 22, 28, 3),
    jobs("lead", 25, 5, 13),
    jobs("twist", 25) + jobs("lead", 7, 11),
    [],
]

with open("site/src/rules/golden/finished_game.json") as file:
    FINISHED_GAME = json.load(file)["years"]


class Tab:
    """A browser of its own, since Chromium gives up on a GPU that has crashed a few times."""

    def __init__(self, url, profile):
        self.url, self.session, self.last_id, self.unread = url, None, 0, b""

        # Chromium listens on descriptor 3, and answers on 4.
        self.process = subprocess.Popen(
            ["sh", "-c", 'exec "$@" 3<&0 4>&1 </dev/null >/dev/null 2>&1', "sh", CHROMIUM, *FLAGS,
             f"--user-data-dir={profile}"],
            stdin=subprocess.PIPE, stdout=subprocess.PIPE, bufsize=0, start_new_session=True)
        target = self.send("Target.createTarget", url="about:blank")
        self.session = self.send("Target.attachToTarget", flatten=True, **target)["sessionId"]
        self.send("Page.enable")
        self.resize(1280, 800)

        # The mist and the passers-by keep still, so that two pictures can be compared.
        self.send("Emulation.setEmulatedMedia",
                  features=[{"name": "prefers-reduced-motion", "value": "reduce"}])

    def close(self):
        os.killpg(self.process.pid, signal.SIGKILL)
        self.process.wait()

    def send(self, method, **params):
        self.last_id += 1
        message = {"id": self.last_id, "method": method, "params": params}
        if self.session and not method.startswith("Browser."):
            message["sessionId"] = self.session
        self.process.stdin.write(json.dumps(message).encode() + b"\0")
        while True:
            while b"\0" not in self.unread:
                more = self.process.stdout.read(1 << 20)
                assert more, "Chromium has gone"
                self.unread += more
            text, self.unread = self.unread.split(b"\0", 1)
            reply = json.loads(text)
            if reply.get("id") == self.last_id:
                assert "error" not in reply, reply
                return reply["result"]

    def run(self, script):
        reply = self.send("Runtime.evaluate", expression=script, awaitPromise=True)
        assert "exceptionDetails" not in reply, reply
        return reply["result"].get("value")

    def wait_until(self, condition):
        deadline = time.monotonic() + 60
        while not self.run(f"Boolean({condition})"):
            assert time.monotonic() < deadline, f"never saw {condition}"
            time.sleep(0.05)

    def resize(self, width, height):
        self.send("Emulation.setDeviceMetricsOverride",
                  width=width, height=height, deviceScaleFactor=1, mobile=False)

    def open(self, years, prelude=""):
        diary = json.dumps({"seed": 4, "years": years, "jobs": []})
        self.send("Page.addScriptToEvaluateOnNewDocument", source=f"""
            localStorage.diary = {json.dumps(diary)}
            heard = {{contextlost: 0, contextrestored: 0}}
            for (const name in heard) addEventListener(name, () => heard[name]++, true)
            {prelude}""")
        self.send("Page.navigate", url=self.url)
        self.wait_until("document.querySelector('#gorge')")

    def click(self, label):
        button = f"[...document.querySelectorAll('button')].find(it => it.innerText == '{label}')"
        self.wait_until(button)
        self.run(f"{button}.click()")

    def picture(self, width):
        """Gives a script for every canvas's pixels, this far across, once they've had time to come."""
        time.sleep(1)
        self.run("new Promise(done => requestAnimationFrame(() => requestAnimationFrame(done)))")
        return f"""[...document.querySelectorAll('canvas')].map(canvas => {{
            const pen = new OffscreenCanvas({width}, 800).getContext('2d', {{willReadFrequently: true}})
            pen.drawImage(canvas, 0, 0)
            return pen.getImageData(0, 0, {width}, 800).data
        }})"""

    def remember(self, width=1280):
        self.run(f"void (before = {self.picture(width)})")

    def is_as_before(self, width=1280):
        # Two GPU processes smooth a few edges a little differently. The smallest marker is 130 pixels.
        return self.run(f"""after = {self.picture(width)}
            after.length == before.length && after.every((bytes, canvas) =>
                bytes.filter((byte, i) => Math.abs(byte - before[canvas][i]) > 32).length < 100)""")

    def crash(self):
        self.run("heard.contextlost = heard.contextrestored = 0")
        self.send("Browser.crashGpuProcess")
        self.wait_until("heard.contextlost > 0")

    def wait_for_restoring(self):
        self.wait_until("heard.contextrestored >= heard.contextlost")

    def survives_a_reset(self, width=1280):
        self.remember(width)
        self.crash()
        self.wait_for_restoring()
        return self.is_as_before(width)


def the_gorge_and_the_childs_photo(tab):
    tab.open(YEAR_SEVEN)
    assert tab.survives_a_reset(), "the gorge didn't come back"
    tab.click("Album")
    assert tab.survives_a_reset(), "the photo didn't come back"


def a_new_photo(tab):
    tab.open(YEAR_SEVEN[:5])
    tab.click("Let the year pass")
    tab.click("Skip ahead")
    tab.wait_until("document.querySelector('.new-photo')")
    assert tab.survives_a_reset(), "it didn't come back"


def a_film(tab):
    # The long wait makes the time-lapse as long as one can be. The west bank stays the same in it.
    tab.open(FINISHED_GAME + [[]] * 20)
    tab.click("Album")
    tab.click("Watch it grow")
    assert tab.survives_a_reset(width=160), "it didn't come back"
    assert tab.run("document.body.innerText.includes('Skip ahead')"), "it ended too soon to tell"


def a_resize_and_a_full_album_while_the_graphics_are_gone(tab):
    tab.open(FINISHED_GAME)
    tab.click("Album")
    tab.remember()
    tab.click("Close")
    tab.resize(1000, 700)
    assert not tab.is_as_before(), "any picture would pass"
    tab.crash()
    tab.resize(1280, 800)
    tab.click("Album")
    tab.wait_for_restoring()
    assert tab.is_as_before(), "they didn't come back"


def a_tab_that_gets_no_frames_until_it_is_all_over(tab):
    tab.open(YEAR_SEVEN, prelude="""
        held = null
        const request = requestAnimationFrame
        requestAnimationFrame = paint => request(now => held ? held.push(paint) : paint(now))""")
    tab.remember()
    tab.run("held = []")
    tab.crash()
    tab.wait_for_restoring()
    tab.run("held.splice(0).forEach(paint => requestAnimationFrame(paint)); held = null")
    assert tab.is_as_before(), "the gorge didn't come back"


def only_the_canvases_that_are_kept_off_the_page(tab):
    # The gorge's own canvas is drawn without the GPU here, so the page hears of no loss.
    tab.open(YEAR_SEVEN, prelude="""
        const get = HTMLCanvasElement.prototype.getContext
        HTMLCanvasElement.prototype.getContext = function (kind, options) {
            return get.call(this, kind, this.id == 'gorge' ? {willReadFrequently: true} : options)
        }""")
    tab.remember()
    tab.send("Browser.crashGpuProcess")
    time.sleep(3)
    assert tab.is_as_before(), "the gorge didn't come back"


CASES = [
    the_gorge_and_the_childs_photo,
    a_new_photo,
    a_film,
    a_resize_and_a_full_album_while_the_graphics_are_gone,
    a_tab_that_gets_no_frames_until_it_is_all_over,
    only_the_canvases_that_are_kept_off_the_page,
]


class Site(http.server.SimpleHTTPRequestHandler):
    def log_message(self, *_):
        pass


def passes(case, url):
    with tempfile.TemporaryDirectory(ignore_cleanup_errors=True) as profile:
        tab = Tab(url, profile)
        try:
            case(tab)
            print(f"ok: {case.__name__}")
            return True
        except AssertionError as error:
            print(f"failed: {case.__name__}: {error}")
            return False
        finally:
            tab.close()


def main():
    handler = functools.partial(Site, directory=os.environ["SITE"])
    server = http.server.ThreadingHTTPServer(("127.0.0.1", 0), handler)
    threading.Thread(target=server.serve_forever, daemon=True).start()
    url = f"http://127.0.0.1:{server.server_port}/"
    with ThreadPoolExecutor(2) as pool:
        return 0 if all(list(pool.map(lambda case: passes(case, url), CASES))) else 1


sys.exit(main())
