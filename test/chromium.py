"""Opens the built site in Chromium, for what test_tabs can't do: force colors, and read pixels."""
import contextlib
import functools
import http.server
import json
import os
import subprocess
import tempfile
import threading
import time

KEY_CODES = {"Enter": 13, "Escape": 27}

# The browser decodes its own screenshot.
DECODE = """async png => {
  const picture = await createImageBitmap(new Blob([Uint8Array.from(atob(png), c => c.charCodeAt())]))
  const canvas = new OffscreenCanvas(picture.width, picture.height).getContext("2d")
  canvas.drawImage(picture, 0, 0)
  return [picture.width, [...canvas.getImageData(0, 0, picture.width, picture.height).data]]
}"""


class QuietFiles(http.server.SimpleHTTPRequestHandler):
    def log_message(self, *_):
        pass


@contextlib.contextmanager
def open_tab():
    files = functools.partial(QuietFiles, directory=os.environ["SITE"])
    server = http.server.ThreadingHTTPServer(("127.0.0.1", 0), files)
    threading.Thread(target=server.serve_forever, daemon=True).start()
    program = os.environ.get("CHROME_PATH") or os.environ.get("CHROME") or "chromium"
    with server, tempfile.TemporaryDirectory(ignore_cleanup_errors=True) as profile:
        flags = ["--headless", "--remote-debugging-pipe", f"--user-data-dir={profile}"]
        if os.geteuid() == 0:
            flags.append("--no-sandbox")  # Its sandbox doesn't run as root.

        # Chromium reads commands from descriptor 3 and answers on 4. It quits when they're closed.
        command = ["sh", "-c", 'exec "$@" 3<&0 4>&1 </dev/null >/dev/null 2>&1', "sh", program]
        with subprocess.Popen(command + flags, stdin=subprocess.PIPE, stdout=subprocess.PIPE) as it:
            yield Tab(it, f"http://127.0.0.1:{server.server_port}")


class Tab:
    def __init__(self, process, origin):
        self.process, self.origin = process, origin
        self.unread, self.last_id, self.session = b"", 0, {}
        target = self.call("Target.createTarget", url="about:blank")
        self.session = self.call("Target.attachToTarget", flatten=True, **target)
        size = {"width": 1400, "height": 840, "deviceScaleFactor": 1, "mobile": False}
        self.call("Emulation.setDeviceMetricsOverride", **size)

    def call(self, method, **params):
        self.last_id += 1
        message = {"id": self.last_id, "method": method, "params": params, **self.session}
        self.process.stdin.write(json.dumps(message).encode() + b"\0")
        self.process.stdin.flush()
        while True:
            while b"\0" not in self.unread:
                more = self.process.stdout.read1()
                assert more, "Chromium has quit"
                self.unread += more

            text, self.unread = self.unread.split(b"\0", 1)
            reply = json.loads(text)
            if reply.get("id") == self.last_id:
                assert "result" in reply, reply
                return reply["result"]

    def run(self, function, *arguments):
        """Calls a JavaScript function in the page."""
        code = f"({function})(...{json.dumps(arguments)})"
        reply = self.call("Runtime.evaluate", expression=code, awaitPromise=True, returnByValue=True)
        assert "exceptionDetails" not in reply, reply
        return reply["result"].get("value")

    def wait_for(self, selector):
        deadline = time.monotonic() + 60
        while not self.run("selector => !!document.querySelector(selector)", selector):
            assert time.monotonic() < deadline, f"{selector} never appeared"
            time.sleep(0.05)

        self.wait_for_drawing()

    def wait_for_drawing(self):
        self.run("""async () => {
          await new Promise(requestAnimationFrame)
          await Promise.allSettled(document.getAnimations().map(it => it.finished))
          await new Promise(requestAnimationFrame)
        }""")

    def set_theme(self, forced_colors, color_scheme):
        media = {
            "forced-colors": forced_colors,
            "prefers-color-scheme": color_scheme,
            "prefers-reduced-motion": "reduce",
        }
        features = [{"name": name, "value": value} for name, value in media.items()]
        self.call("Emulation.setEmulatedMedia", features=features)

    def visit(self, family, meals=None, notes=None):
        """Opens a family, with just this progress saved."""
        self.call("Page.navigate", url=f"{self.origin}/icon.svg")
        self.wait_for("svg:root")
        for key, progress in [("meals", meals), ("notes", notes)]:
            save = json.dumps({"by_seed": [[family, progress or {}]]})
            self.run("(key, save) => localStorage.setItem(key, save)", key, save)

        self.call("Page.navigate", url=f"{self.origin}/?family={family}")
        self.wait_for(".errand")

    def press(self, key):
        code = KEY_CODES.get(key, 0)
        for kind in ["keyDown", "keyUp"]:
            self.call("Input.dispatchKeyEvent", type=kind, key=key, windowsVirtualKeyCode=code)

        self.wait_for_drawing()

    def click(self, label):
        buttons = "[...document.querySelectorAll('button')]"
        self.run(f"label => {buttons}.find(it => it.textContent == label).click()", label)
        self.wait_for_drawing()

    def go_to_seat(self, number):
        self.press("/")
        self.call("Input.insertText", text=str(number))
        self.wait_for(".match")
        self.press("Enter")

    def boxes(self, selector):
        matches = "[...document.querySelectorAll(selector)]"
        return self.run(f"selector => {matches}.map(it => it.getBoundingClientRect().toJSON())", selector)

    def pixels(self, box):
        """What shows in a box, as rows of (red, green, blue)."""
        clip = {side: round(box[side]) for side in ["x", "y", "width", "height"]}
        png = self.call("Page.captureScreenshot", clip={**clip, "scale": 1})["data"]
        width, values = self.run(DECODE, png)
        colors = [tuple(values[at:at + 3]) for at in range(0, len(values), 4)]
        return [colors[at:at + width] for at in range(0, len(colors), width)]
