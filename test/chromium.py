"""Opens the built site in Chromium, for what test_tabs can't do: force colors, and read pixels."""
import contextlib
import functools
import http.server
import json
import os
import subprocess
import tempfile
import threading
import time

# The browser decodes its own screenshot, and cuts the boxes out of it.
CUT_OUT = """async (png, boxes) => {
  const bytes = Uint8Array.from(atob(png), letter => letter.charCodeAt())
  const picture = await createImageBitmap(new Blob([bytes]))
  const canvas = new OffscreenCanvas(picture.width, picture.height).getContext("2d")
  canvas.drawImage(picture, 0, 0)
  return boxes.map(box => {
    const [left, top, width, height] = [box.x, box.y, box.width, box.height].map(Math.round)
    const { data } = canvas.getImageData(left, top, width, height)
    const color = at => [...data.slice(4 * at, 4 * at + 3)]
    return Array.from(Array(height), (_, y) => Array.from(Array(width), (_, x) => color(y * width + x)))
  })
}"""


class QuietFiles(http.server.SimpleHTTPRequestHandler):
    def log_message(self, *_):
        pass


@contextlib.contextmanager
def open_tab():
    files = functools.partial(QuietFiles, directory=os.environ["SITE"])
    server = http.server.ThreadingHTTPServer(("127.0.0.1", 0), files)
    threading.Thread(target=server.serve_forever, daemon=True).start()
    program = os.environ.get("CHROME_PATH") or os.environ.get("CHROME") or "chromium"
    with server, tempfile.TemporaryDirectory(ignore_cleanup_errors=True) as profile:
        flags = ["--headless", "--remote-debugging-pipe", f"--user-data-dir={profile}"]
        if os.geteuid() == 0:
            flags.append("--no-sandbox")  # Its sandbox doesn't run as root.

        # Chromium reads commands from descriptor 3 and answers on 4. It quits when they're closed.
        command = ["sh", "-c", 'exec "$@" 3<&0 4>&1 </dev/null >/dev/null 2>&1', "sh", program]
        with subprocess.Popen(command + flags, stdin=subprocess.PIPE, stdout=subprocess.PIPE) as it:
            yield Tab(it, f"http://127.0.0.1:{server.server_port}")


class Tab:
    def __init__(self, process, origin):
        self.process, self.origin = process, origin
        self.unread, self.last_id, self.session = b"", 0, {}
        target = self.call("Target.createTarget", url="about:blank")
        self.session = self.call("Target.attachToTarget", flatten=True, **target)
        size = {"width": 1400, "height": 840, "deviceScaleFactor": 1, "mobile": False}
        self.call("Emulation.setDeviceMetricsOverride", **size)

    def call(self, method, **params):
        self.last_id += 1
        message = {"id": self.last_id, "method": method, "params": params, **self.session}
        self.process.stdin.write(json.dumps(message).encode() + b"\0")
        self.process.stdin.flush()
        while True:
            while b"\0" not in self.unread:
                more = self.process.stdout.read1()
                assert more, "Chromium has quit"
                self.unread += more

            text, self.unread = self.unread.split(b"\0", 1)
            reply = json.loads(text)
            if reply.get("id") == self.last_id:
                assert "result" in reply, reply
                return reply["result"]

    def run(self, function, *arguments):
        """Calls a JavaScript function in the page."""
        code = f"({function})(...{json.dumps(arguments)})"
        reply = self.call("Runtime.evaluate", expression=code, awaitPromise=True, returnByValue=True)
        assert "exceptionDetails" not in reply, reply
        return reply["result"].get("value")

    def wait_for(self, selector):
        deadline = time.monotonic() + 60
        while not self.run("selector => !!document.querySelector(selector)", selector):
            assert time.monotonic() < deadline, f"{selector} never appeared"
            time.sleep(0.05)

        self.wait_for_drawing()

    def wait_for_drawing(self):
        self.run("""async () => {
          await new Promise(requestAnimationFrame)
          await Promise.allSettled(document.getAnimations().map(it => it.finished))
          await new Promise(requestAnimationFrame)
        }""")

    def set_theme(self, forced_colors, color_scheme):
        media = {
            "forced-colors": forced_colors,
            "prefers-color-scheme": color_scheme,
            "prefers-reduced-motion": "reduce",
        }
        features = [{"name": name, "value": value} for name, value in media.items()]
        self.call("Emulation.setEmulatedMedia", features=features)

    def start_game(self):
        """Opens family 1, with nothing saved."""
        self.call("Page.navigate", url=f"{self.origin}/icon.svg")
        self.wait_for("svg:root")
        self.run("() => localStorage.clear()")
        self.call("Page.navigate", url=f"{self.origin}/?family=1")
        self.wait_for(".errand")

    def save(self, key, progress):
        """Replaces the family's progress, as another tab would."""
        self.run("""(key, newValue) => {
          localStorage.setItem(key, newValue)
          dispatchEvent(new StorageEvent("storage", { key, newValue, storageArea: localStorage }))
        }""", key, json.dumps({"by_seed": [[1, progress]]}))
        self.wait_for_drawing()

    def press(self, key):
        code = 13 if key == "Enter" else 0
        for kind in ["keyDown", "keyUp"]:
            self.call("Input.dispatchKeyEvent", type=kind, key=key, windowsVirtualKeyCode=code)

        self.wait_for_drawing()

    def click(self, label):
        buttons = "[...document.querySelectorAll('button')]"
        self.run(f"label => {buttons}.find(it => it.textContent == label).click()", label)
        self.wait_for_drawing()

    def go_to_seat(self, number):
        self.press("/")
        self.call("Input.insertText", text=str(number))
        self.wait_for(".match")
        self.press("Enter")

    def boxes(self, selector):
        matches = "[...document.querySelectorAll(selector)]"
        return self.run(f"selector => {matches}.map(it => it.getBoundingClientRect().toJSON())", selector)

    def pictures(self, boxes):
        """What shows in each box, as rows of [red, green, blue]."""
        png = self.call("Page.captureScreenshot", optimizeForSpeed=True)["data"]
        return self.run(CUT_OUT, png, boxes)
