"""Drives the built site in Chromium, by speaking to DevTools over a pipe.

The scripts beside this file use it for what a page test can't do.
"""
import functools, http.server, json, os, shutil, signal, subprocess, tempfile, threading, time
from concurrent.futures import ThreadPoolExecutor

CHROMIUM = os.environ.get("CHROME_PATH") or shutil.which("chromium")
FLAGS = ["--headless", "--no-sandbox", "--remote-debugging-pipe"]


class Tab:
    """A browser of its own, since Chromium gives up on a GPU that has crashed a few times."""

    extra_flags = []

    def __init__(self, url, profile):
        self.url, self.session, self.last_id, self.unread = url, None, 0, b""

        # Chromium listens on descriptor 3, and answers on 4.
        self.process = subprocess.Popen(
            ["sh", "-c", 'exec "$@" 3<&0 4>&1 </dev/null >/dev/null 2>&1', "sh", CHROMIUM, *FLAGS,
             *self.extra_flags, f"--user-data-dir={profile}"],
            stdin=subprocess.PIPE, stdout=subprocess.PIPE, bufsize=0, start_new_session=True)
        target = self.send("Target.createTarget", url="about:blank")
        self.session = self.send("Target.attachToTarget", flatten=True, **target)["sessionId"]
        self.send("Page.enable")
        self.resize(1280, 800)

        # The mist and the passers-by keep still, so that two pictures can be compared.
        self.send("Emulation.setEmulatedMedia",
                  features=[{"name": "prefers-reduced-motion", "value": "reduce"}])

    def close(self):
        os.killpg(self.process.pid, signal.SIGKILL)
        self.process.wait()

    def send(self, method, **params):
        self.last_id += 1
        message = {"id": self.last_id, "method": method, "params": params}
        if self.session and not method.startswith("Browser."):
            message["sessionId"] = self.session
        self.process.stdin.write(json.dumps(message).encode() + b"\0")
        while True:
            while b"\0" not in self.unread:
                more = self.process.stdout.read(1 << 20)
                assert more, "Chromium has gone"
                self.unread += more
            text, self.unread = self.unread.split(b"\0", 1)
            reply = json.loads(text)
            if reply.get("id") == self.last_id:
                assert "error" not in reply, reply
                return reply["result"]

    def run(self, script):
        reply = self.send("Runtime.evaluate", expression=script, awaitPromise=True)
        assert "exceptionDetails" not in reply, reply
        return reply["result"].get("value")

    def wait_until(self, condition):
        deadline = time.monotonic() + 60
        while not self.run(f"Boolean({condition})"):
            assert time.monotonic() < deadline, f"never saw {condition}"
            time.sleep(0.05)

    def wait_for_a_frame(self):
        self.run("new Promise(done => requestAnimationFrame(() => requestAnimationFrame(done)))")

    def resize(self, width, height):
        self.send("Emulation.setDeviceMetricsOverride",
                  width=width, height=height, deviceScaleFactor=1, mobile=False)

    def open(self, years, prelude=""):
        diary = json.dumps({"seed": 4, "years": years, "jobs": []})
        self.send("Page.addScriptToEvaluateOnNewDocument", source=f"""
            localStorage.diary = {json.dumps(diary)}
            heard = {{contextlost: 0, contextrestored: 0}}
            for (const name in heard) addEventListener(name, () => heard[name]++, true)
            {prelude}""")
        self.send("Page.navigate", url=self.url)
        self.wait_until("document.querySelector('#gorge')")

    def click(self, label):
        button = f"[...document.querySelectorAll('button')].find(it => it.innerText == '{label}')"
        self.wait_until(button)
        self.run(f"{button}.click()")


class Site(http.server.SimpleHTTPRequestHandler):
    def log_message(self, *_):
        pass


def passes(case, url, tab_type):
    with tempfile.TemporaryDirectory(ignore_cleanup_errors=True) as profile:
        tab = tab_type(url, profile)
        try:
            case(tab)
            print(f"ok: {case.__name__}")
            return True
        except AssertionError as error:
            print(f"failed: {case.__name__}: {error}")
            return False
        finally:
            tab.close()


def run(cases, tab_type=Tab):
    """Serves the built site, gives each case a new tab, and returns the script's exit code."""
    handler = functools.partial(Site, directory=os.environ["SITE"])
    server = http.server.ThreadingHTTPServer(("127.0.0.1", 0), handler)
    threading.Thread(target=server.serve_forever, daemon=True).start()
    url = f"http://127.0.0.1:{server.server_port}/"
    with ThreadPoolExecutor(2) as pool:
        return 0 if all(list(pool.map(lambda case: passes(case, url, tab_type), cases))) else 1
