"""Opens the built site in Chromium and reads its pixels, which a page test can't do for an SVG."""
import base64
import contextlib
import functools
import http.server
import json
import os
import shutil
import struct
import subprocess
import tempfile
import threading
import time
import zlib


class Tab:
    """Speaks the DevTools protocol over Chromium's pipes."""

    def __init__(self, process):
        self.process, self.unread, self.last_id, self.session = process, b"", 0, {}
        target = self.call("Target.createTarget", url="about:blank")
        self.session = self.call("Target.attachToTarget", flatten=True, **target)

    def call(self, method, **params):
        self.last_id += 1
        request = {"id": self.last_id, "method": method, "params": params, **self.session}
        self.process.stdin.write(json.dumps(request).encode() + b"\0")
        self.process.stdin.flush()
        while (reply := self.next_message()).get("id") != self.last_id:
            pass
        if "error" in reply or "exceptionDetails" in reply["result"]:
            raise RuntimeError(f"{method}: {reply}")
        return reply["result"]

    def next_message(self):
        while b"\0" not in self.unread:
            more = self.process.stdout.read1()
            if not more:
                raise RuntimeError("Chromium has quit")
            self.unread += more
        message, self.unread = self.unread.split(b"\0", 1)
        return json.loads(message)

    def run(self, script):
        reply = self.call(
            "Runtime.evaluate", expression=script, returnByValue=True, awaitPromise=True
        )
        return reply["result"].get("value")

    def wait_until(self, condition):
        deadline = time.monotonic() + 120
        while not self.run(f"Boolean({condition})"):
            if time.monotonic() > deadline:
                raise TimeoutError(condition)
            time.sleep(0.01)

    def resize(self, width, height):
        self.call(
            "Emulation.setDeviceMetricsOverride",
            width=width, height=height, deviceScaleFactor=1, mobile=False,
        )

    def set_dark_mode(self, is_dark):
        scheme = {"name": "prefers-color-scheme", "value": "dark" if is_dark else "light"}
        self.call("Emulation.setEmulatedMedia", features=[scheme])

    def pixels(self, left, top, width, height):
        """The rows of a part of the window, as (red, green, blue)."""
        clip = {"x": left, "y": top, "width": width, "height": height, "scale": 1}
        return decode_png(base64.b64decode(self.call("Page.captureScreenshot", clip=clip)["data"]))


class QuietHandler(http.server.SimpleHTTPRequestHandler):
    def log_message(self, *_):
        pass


def find_chromium():
    names = [os.environ.get("CHROME"), os.environ.get("CHROME_PATH")]
    for name in names + ["chromium", "chromium-browser", "google-chrome", "chrome-headless-shell"]:
        if name and shutil.which(name):
            return name
    raise RuntimeError("This test needs Chromium on the PATH")


@contextlib.contextmanager
def open_tab(address):
    handler = functools.partial(QuietHandler, directory=os.environ["SITE"])
    server = http.server.ThreadingHTTPServer(("127.0.0.1", 0), handler)
    threading.Thread(target=server.serve_forever, daemon=True).start()
    with tempfile.TemporaryDirectory(ignore_cleanup_errors=True) as profile:
        command = [
            find_chromium(), "--headless", "--remote-debugging-pipe", f"--user-data-dir={profile}",
            "--disable-gpu", "--disable-dev-shm-usage", "--disable-background-networking",
            "--force-color-profile=srgb", "--hide-scrollbars",
        ]
        if os.geteuid() == 0:
            command.append("--no-sandbox")  # Chromium has no sandbox for root.

        # Chromium reads from descriptor 3, and writes to 4.
        process = subprocess.Popen(
            ["sh", "-c", 'exec "$@" 3<&0 4>&1 </dev/null >/dev/null 2>&1', "sh", *command],
            stdin=subprocess.PIPE,
            stdout=subprocess.PIPE,
        )
        try:
            tab = Tab(process)
            tab.call("Page.navigate", url=f"http://127.0.0.1:{server.server_port}{address}")
            yield tab
        finally:
            process.terminate()
            process.wait()


def decode_png(png):
    width, _, depth, kind = struct.unpack(">IIBB", png[16:26])
    channels = {(8, 2): 3, (8, 6): 4}[depth, kind]
    packed, at = b"", 8
    while at < len(png):
        size, name = struct.unpack(">I4s", png[at : at + 8])
        if name == b"IDAT":
            packed += png[at + 8 : at + 8 + size]
        at += size + 12

    data, stride = zlib.decompress(packed), width * channels
    rows, above = [], bytes(channels + stride)
    for start in range(0, len(data), stride + 1):
        row = bytearray(channels) + data[start + 1 : start + 1 + stride]
        for i in range(channels, len(row)):
            guess = predict(data[start], row[i - channels], above[i], above[i - channels])
            row[i] = (row[i] + guess) % 256
        rows.append([tuple(row[i : i + 3]) for i in range(channels, len(row), channels)])
        above = row
    return rows


def predict(kind, left, up, corner):
    if kind == 4:
        return min(left, up, corner, key=lambda value: abs(left + up - corner - value))
    return (0, left, up, (left + up) // 2)[kind]
