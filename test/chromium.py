"""Drives Chromium, for what a scene's tab can't do, such as a contrast theme or reading pixels."""
import contextlib
import json
import os
import shutil
import subprocess
import sys
import time
from pathlib import Path

# A screenshot is decoded in the page, since Python has nothing that reads one.
COLORS_IN = """async (png, boxes) => {
  const image = await createImageBitmap(new Blob([Uint8Array.from(atob(png), c => c.charCodeAt(0))]))
  const canvas = new OffscreenCanvas(image.width, image.height).getContext("2d")
  canvas.drawImage(image, 0, 0)
  return boxes.map(([x, y, width, height]) => {
    const pixels = canvas.getImageData(x, y, Math.max(width, 1), Math.max(height, 1)).data
    return [...new Set(new Uint32Array(pixels.buffer))].map(it => [it & 255, it >> 8 & 255, it >> 16 & 255])
  })
}"""

# The server draws the first screen, and its buttons only work once the script has made a call.
NOTE_FIRST_CALL = """{
  const fetch = window.fetch
  window.fetch = (...request) => { window.hasStarted = true; return fetch(...request) }
}"""


@contextlib.contextmanager
def running_browser():
    """Skips the script if there's no Chromium."""
    program = os.environ.get("CHROME_PATH") or shutil.which("chromium") or shutil.which("google-chrome")
    if not program:
        Path(os.environ["SKIP_FILE"]).write_text("Chromium wasn't found")
        sys.exit()

    # Chromium reads commands from its descriptor 3, and answers on 4.
    command = [
        "sh", "-c", 'exec "$@" 3<&0 4>&1 </dev/null >/dev/null 2>&1', "sh", program,
        "--headless", "--no-sandbox", "--remote-debugging-pipe", "--user-data-dir=profile",
        "--disable-background-networking", "--disable-dev-shm-usage", "--hide-scrollbars",
    ]
    process = subprocess.Popen(command, stdin=subprocess.PIPE, stdout=subprocess.PIPE)
    try:
        yield Browser(process)
    finally:
        # It quits when its commands end, and its output ends when all of its processes have.
        process.communicate(timeout=60)


class Browser:
    def __init__(self, process):
        self.process, self.unread, self.last_id = process, b"", 0

    def send(self, method, session={}, **params):
        self.last_id += 1
        command = dict(id=self.last_id, method=method, params=params, **session)
        self.process.stdin.write(json.dumps(command).encode() + b"\0")
        self.process.stdin.flush()
        while True:
            while b"\0" not in self.unread:
                more = self.process.stdout.read1()
                assert more, "Chromium has stopped"
                self.unread += more
            message, self.unread = self.unread.split(b"\0", 1)
            reply = json.loads(message)
            if reply.get("id") == self.last_id:
                assert "result" in reply, (method, reply)
                return reply["result"]

    @contextlib.contextmanager
    def tab(self, player, width=1280, height=1200):
        """Opens a blank tab that's signed in as `player`, and shares nothing with any other."""
        context = self.send("Target.createBrowserContext")
        target = self.send("Target.createTarget", url="about:blank", **context)
        tab = Tab(self, self.send("Target.attachToTarget", flatten=True, **target))
        name, value = player.cookie.split("=", 1)
        tab.send("Network.setCookie", name=name, value=value, url=os.environ["URL"])
        tab.send("Emulation.setDeviceMetricsOverride", width=width, height=height, deviceScaleFactor=1, mobile=False)
        tab.send("Page.enable")
        tab.send("Page.addScriptToEvaluateOnNewDocument", source=NOTE_FIRST_CALL)
        tab.set_theme("light")
        yield tab
        self.send("Target.disposeBrowserContext", **context)


class Tab:
    def __init__(self, browser, session):
        self.browser, self.session = browser, session

    def send(self, method, **params):
        return self.browser.send(method, self.session, **params)

    def run(self, function, *arguments):
        """Calls a JavaScript function in the page."""
        expression = f"({function})(...{json.dumps(arguments)})"
        reply = self.send("Runtime.evaluate", expression=expression, returnByValue=True, awaitPromise=True)
        assert "exceptionDetails" not in reply, reply
        return reply["result"].get("value")

    def wait_for(self, selector):
        deadline = time.monotonic() + 60
        while not self.run("it => window.hasStarted && !!document.querySelector(it)", selector):
            assert time.monotonic() < deadline, (selector, self.run("() => document.body.innerText"))
            time.sleep(0.02)
        return self

    def visit(self, path):
        self.send("Page.navigate", url=os.environ["URL"] + path)
        return self.wait_for("main")

    def click(self, label, until):
        """Presses the button that has this label, and waits for an element that matches `until`."""
        self.run(
            "label => [...document.querySelectorAll('button')].find(it => (it.ariaLabel ?? it.innerText) == label).click()",
            label,
        )
        return self.wait_for(until)

    def set_theme(self, scheme, is_forced=False):
        features = {
            "prefers-color-scheme": scheme,
            "forced-colors": "active" if is_forced else "none",
            "prefers-reduced-motion": "reduce",
        }
        self.send("Emulation.setEmulatedMedia", features=[dict(name=k, value=v) for k, v in features.items()])

    def boxes(self, selector):
        """The x, y, width and height of each match."""
        return self.run(
            "it => [...document.querySelectorAll(it)].map(it => it.getBoundingClientRect()).map(it => [it.x, it.y, it.width, it.height])",
            selector,
        )

    def colors_in(self, boxes):
        """The red, green and blue of each color that's drawn in each box."""
        self.run("() => document.getAnimations().forEach(it => it.finish())")
        return self.run(COLORS_IN, self.send("Page.captureScreenshot")["data"], boxes)
