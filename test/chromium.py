"""Drives the built page in Chromium, for what Stet's page tests can't set or see."""
import contextlib
import functools
import http.server
import json
import os
import shutil
import subprocess
import tempfile
import threading
import time


class QuietHandler(http.server.SimpleHTTPRequestHandler):
    def log_message(self, *_):
        pass


class Tab:
    """Speaks the DevTools protocol, whose messages are JSON that ends in a zero byte."""

    def __init__(self, process):
        self.process, self.unread, self.last_id, self.session = process, b"", 0, {}
        target = self.call("Target.createTarget", url="about:blank")
        self.session = self.call("Target.attachToTarget", flatten=True, **target)

    def call(self, method, **params):
        self.last_id += 1
        message = {"id": self.last_id, "method": method, "params": params, **self.session}
        self.process.stdin.write(json.dumps(message).encode() + b"\0")
        self.process.stdin.flush()
        while True:
            while b"\0" not in self.unread:
                more = self.process.stdout.read1()
                assert more, "Chromium has stopped"
                self.unread += more
            text, self.unread = self.unread.split(b"\0", 1)
            reply = json.loads(text)
            if reply.get("id") == self.last_id:
                assert "result" in reply, reply
                return reply["result"]

    def run(self, script):
        reply = self.call("Runtime.evaluate", expression=script, returnByValue=True, awaitPromise=True)
        assert "exceptionDetails" not in reply, reply
        return reply["result"].get("value")

    def set_media(self, **media):
        features = [{"name": name.replace("_", "-"), "value": it} for name, it in media.items()]
        self.call("Emulation.setEmulatedMedia", features=features)

    def count(self, selector):
        return self.run(f"document.querySelectorAll({json.dumps(selector)}).length")

    def boxes(self, selector):
        """Where each match is on the page, once there is one and nothing is moving."""
        deadline = time.monotonic() + 60
        while not self.count(selector):
            assert time.monotonic() < deadline, f"nothing matches {selector}"
            time.sleep(0.05)
        return self.run(f"""
            Promise.allSettled(document.getAnimations().map(it => it.finished)).then(() =>
              [...document.querySelectorAll({json.dumps(selector)})]
                .map(it => it.getBoundingClientRect())
                .map(({{x, y, width, height}}) => ({{x, y, width, height}})))""")

    def click(self, selector, count=1):
        """`count` is 2 for the second half of a double click."""
        box = self.boxes(selector)[0]
        x, y = box["x"] + box["width"] / 2, box["y"] + box["height"] / 2
        for kind in ["mousePressed", "mouseReleased"]:
            self.call("Input.dispatchMouseEvent", type=kind, x=x, y=y, button="left", clickCount=count)

    def picture(self, box):
        """The pixels in this part of the page, each as its red, green and blue."""
        png = self.call("Page.captureScreenshot", clip={**box, "scale": 1})["data"]
        values = self.run(f"""
            createImageBitmap(new Blob([Uint8Array.from(atob("{png}"), it => it.charCodeAt(0))]))
              .then(image => {{
                const canvas = new OffscreenCanvas(image.width, image.height).getContext("2d")
                canvas.drawImage(image, 0, 0)
                return [...canvas.getImageData(0, 0, image.width, image.height).data]
              }})""")
        return [values[at:at + 3] for at in range(0, len(values), 4)]


@contextlib.contextmanager
def open_tab(**media):
    """Opens the page in a window that's tall enough not to scroll, with these media features."""
    program = os.environ.get("CHROME_PATH") or os.environ.get("CHROME") or shutil.which("chromium")
    assert program, "Chromium has to be on PATH, or in CHROME_PATH"
    handler = functools.partial(QuietHandler, directory=os.environ["SITE"])
    with (
        http.server.ThreadingHTTPServer(("127.0.0.1", 0), handler) as server,
        tempfile.TemporaryDirectory(ignore_cleanup_errors=True) as profile,
    ):
        threading.Thread(target=server.serve_forever, daemon=True).start()
        # Chromium reads commands from descriptor 3, and answers on 4.
        process = subprocess.Popen(
            ["sh", "-c", 'exec "$@" 3<&0 4>&1 >/dev/null 2>&1', "sh", program, "--headless",
             "--no-sandbox", "--remote-debugging-pipe", f"--user-data-dir={profile}"],
            stdin=subprocess.PIPE, stdout=subprocess.PIPE)
        try:
            tab = Tab(process)
            tab.call("Emulation.setDeviceMetricsOverride",
                     width=1280, height=1600, deviceScaleFactor=1, mobile=False)
            tab.set_media(**media)
            tab.call("Page.navigate", url=f"http://127.0.0.1:{server.server_port}/")
            yield tab
        finally:
            process.terminate()
            process.wait()
            server.shutdown()
