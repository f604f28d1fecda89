"""Drives the built site in Chromium, for what a page test can't make a browser do.

Places are in cells, on a sheet that's 540 by 360.
"""
import contextlib
import functools
import hashlib
import http.server
import json
import os
import pathlib
import shutil
import subprocess
import sys
import tempfile
import threading
import time

# The seconds that anything may take, which is plenty for a busy machine.
PATIENCE = 60


class Site(http.server.SimpleHTTPRequestHandler):
    def log_message(self, *_):
        pass


@contextlib.contextmanager
def open_studio(flags=(), name="127.0.0.1", first_script=""):
    """Opens the page on a blank sheet, after running `first_script` in its window."""
    program = os.environ.get("CHROME_PATH") or shutil.which("chromium")
    if not program:
        with open(os.environ["SKIP_FILE"], "w") as reason:
            reason.write("It needs Chromium.")
        sys.exit(0)

    handler = functools.partial(Site, directory=os.environ["SITE"])
    server = http.server.ThreadingHTTPServer(("127.0.0.1", 0), handler)
    threading.Thread(target=server.serve_forever, daemon=True).start()
    with tempfile.TemporaryDirectory(ignore_cleanup_errors=True) as folder:
        # DevTools reads from descriptor 3 and writes to 4, which the shell makes of these pipes.
        chromium = subprocess.Popen(
            ["sh", "-c", 'exec "$@" 3<&0 4>&1 </dev/null >/dev/null 2>&1', "sh", program,
             "--headless", "--no-sandbox", "--no-proxy-server", "--remote-debugging-pipe",
             "--force-prefers-reduced-motion", "--window-size=1280,900",
             f"--user-data-dir={folder}/profile", *flags],
            stdin=subprocess.PIPE, stdout=subprocess.PIPE)
        watchdog = threading.Timer(10 * PATIENCE, chromium.kill)
        watchdog.start()
        try:
            tab = Tab(chromium, folder)
            tab.open(f"http://{name}:{server.server_port}/", first_script)
            yield tab
            assert not tab.errors, tab.errors
        finally:
            watchdog.cancel()
            chromium.terminate()
            chromium.wait()


def until(what, is_so):
    deadline = time.monotonic() + PATIENCE
    while not is_so():
        assert time.monotonic() < deadline, f"gave up waiting until {what}"
        time.sleep(0.05)


class Tab:
    def __init__(self, chromium, folder):
        self.chromium, self.folder = chromium, folder
        self.unread, self.last_id, self.errors = b"", 0, []

    def open(self, address, first_script):
        target = self.tell_browser("Target.createTarget", url="about:blank")
        self.session = self.tell_browser("Target.attachToTarget", flatten=True, **target)
        self.send("Page.enable")
        self.send("Runtime.enable")
        self.send("Page.addScriptToEvaluateOnNewDocument", source=first_script)
        self.visit(address)
        return target

    @contextlib.contextmanager
    def in_another(self, first_script=""):
        """Takes the steps in the block in a new tab, and then closes that."""
        own = self.session
        target = self.open(self.address, first_script)
        yield
        self.tell_browser("Target.closeTarget", **target)
        self.session = own
        self.send("Page.bringToFront")

    def tell_browser(self, method, session={}, **params):
        self.last_id += 1
        request = {"id": self.last_id, "method": method, "params": params, **session}
        self.chromium.stdin.write(json.dumps(request).encode() + b"\0")
        self.chromium.stdin.flush()
        while True:
            message = self.next_message()
            if message.get("id") == self.last_id:
                assert "error" not in message, message
                return message["result"]
            is_logged = message.get("method") == "Runtime.consoleAPICalled"
            if message.get("method") == "Runtime.exceptionThrown" or (
                    is_logged and message["params"]["type"] == "error"):
                self.errors.append(json.dumps(message["params"])[:400])

    def next_message(self):
        while b"\0" not in self.unread:
            more = self.chromium.stdout.read1(1 << 20)
            assert more, "Chromium has gone"
            self.unread += more
        message, self.unread = self.unread.split(b"\0", 1)
        return json.loads(message)

    def send(self, method, **params):
        return self.tell_browser(method, self.session, **params)

    def run(self, script):
        answer = self.send(
            "Runtime.evaluate", expression=script, awaitPromise=True, returnByValue=True)
        assert "exceptionDetails" not in answer, answer
        return answer["result"].get("value")

    def visit(self, address):
        self.address = address
        self.run("window.isLeft = true")
        self.send("Page.navigate", url=address)
        until("the sheet shows", lambda: self.run(
            "!window.isLeft && document.querySelector('#sheet')?.width == 1620"))

    def reload(self):
        self.visit(self.address)

    def text(self, selector="body"):
        return self.run(f"[...document.querySelectorAll('{selector}')].map(it => it.innerText).join()")

    def button(self, label):
        return f"""[...document.querySelectorAll('button')]
            .find(it => (it.ariaLabel ?? it.innerText.trim()) == '{label}')"""

    def click(self, label):
        until(f"{label} is enabled", lambda: self.run(self.button(label) + "?.disabled === false"))
        self.run(self.button(label) + ".click()")

    def mouse(self, kind, x, y, buttons=0):
        box = self.run("document.querySelector('#sheet').getBoundingClientRect().toJSON()")
        cell = box["width"] / 540
        self.send(
            "Input.dispatchMouseEvent", type=kind, x=box["x"] + x * cell, y=box["y"] + y * cell,
            button="left" if buttons or kind == "mouseReleased" else "none", buttons=buttons)

    def draw(self, start, end):
        self.click("Ink")
        self.mouse("mouseMoved", *start)
        self.mouse("mousePressed", *start, buttons=1)
        self.mouse("mouseMoved", *end, buttons=1)
        self.mouse("mouseReleased", *end)

    def dry(self):
        self.click("Dry it now")
        until("the sheet is dry", lambda: self.text("#wetness") == "Dry")

    def is_black(self, x, y):
        # Reading the sheet's own canvas could make the browser take it off the GPU.
        *color, opacity = self.run(f"""{{
            const pen = new OffscreenCanvas(1, 1).getContext('2d', {{ willReadFrequently: true }})
            pen.drawImage(document.querySelector('#sheet'), {-3 * x - 1}, {-3 * y - 1})
            Array.from(pen.getImageData(0, 0, 1, 1).data)
        }}""")
        return max(color) < 50 and opacity == 255

    def canvases(self):
        """A hash of the pixels of each canvas on the page."""
        pictures = self.run("""[...document.querySelectorAll('canvas')].map(canvas => {
            const copy = document.createElement('canvas')
            Object.assign(copy, { width: canvas.width, height: canvas.height })
            copy.getContext('2d', { willReadFrequently: true }).drawImage(canvas, 0, 0)
            return copy.toDataURL()
        })""")
        return [hashlib.sha256(picture.encode()).hexdigest() for picture in pictures]

    def pass_frames(self, count):
        self.run(f"""(async () => {{
            for (let i = 0; i < {count}; i++) await new Promise(requestAnimationFrame)
        }})()""")

    def settled_canvases(self):
        # A test strip takes 40 frames to bleed.
        self.pass_frames(45)
        return self.canvases()

    def save(self):
        """Presses Save picture, and gives a hash of the file."""
        folder = tempfile.mkdtemp(dir=self.folder)
        self.tell_browser("Browser.setDownloadBehavior", behavior="allow", downloadPath=folder)
        self.click("Save picture")
        file = pathlib.Path(folder, "ink-on-wet-paper.png")
        until("the picture is saved", lambda: file.exists() and b"IEND" in file.read_bytes()[-8:])
        return hashlib.sha256(file.read_bytes()).hexdigest()
