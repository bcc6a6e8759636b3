"""Opens the built site in Chromium, for what a page test can't do: forced colors, and pixels."""
import collections
import contextlib
import functools
import http.server
import json
import os
import shutil
import signal
import subprocess
import tempfile
import threading

Box = collections.namedtuple("Box", "x y width height")


class Tab:
    def __init__(self, process):
        self.process, self.unread, self.calls, self.session = process, b"", 0, {}
        target = self.call("Target.createTarget", url="about:blank")
        self.session = self.call("Target.attachToTarget", flatten=True, **target)

    def call(self, method, **params):
        self.calls += 1
        request = dict(id=self.calls, method=method, params=params, **self.session)
        self.process.stdin.write(json.dumps(request).encode() + b"\0")
        self.process.stdin.flush()
        while True:
            while b"\0" not in self.unread:
                more = self.process.stdout.read1()
                assert more, "Chromium has stopped"
                self.unread += more
            message, self.unread = self.unread.split(b"\0", 1)
            reply = json.loads(message)
            if reply.get("id") == self.calls:
                assert "error" not in reply, reply
                return reply["result"]

    def run(self, script):
        reply = self.call("Runtime.evaluate", expression=script, awaitPromise=True, returnByValue=True)
        assert "exceptionDetails" not in reply, reply
        return reply["result"].get("value")

    def each(self, selector, function):
        """Waits for the selector to match, and gives the function's answer for each match."""
        return self.run(f"""(async () => {{
            for (let tries = 0; tries < 600; tries++) {{
                const found = [...document.querySelectorAll({json.dumps(selector)})]
                if (found.length > 0) return found.map({function})
                await new Promise(done => setTimeout(done, 50))
            }}
            throw "nothing matches " + {json.dumps(selector)}
        }})()""")

    def boxes(self, selector):
        found = self.each(selector, "it => it.getBoundingClientRect().toJSON()")
        return [Box(*(box[side] for side in Box._fields)) for box in found]

    def click(self, selector):
        self.each(selector, "it => it.click()")

    def set_theme(self, scheme, is_forced):
        self.call("Emulation.setEmulatedMedia", features=[
            dict(name="prefers-color-scheme", value=scheme),
            dict(name="forced-colors", value="active" if is_forced else "none"),
            dict(name="prefers-reduced-motion", value="reduce"),
        ])

    def take_picture(self):
        """Keeps what the window shows now, for `colors` to read."""
        png = self.call("Page.captureScreenshot")["data"]
        self.run(f"""(async () => {{
            const bytes = Uint8Array.from(atob("{png}"), it => it.charCodeAt(0))
            const bitmap = await createImageBitmap(new Blob([bytes]))
            window.picture = new OffscreenCanvas(bitmap.width, bitmap.height).getContext("2d")
            picture.drawImage(bitmap, 0, 0)
        }})()""")

    def colors(self, box):
        """Gives the share of a box that each color covers."""
        data = self.run(f"[...picture.getImageData(...{list(box)}.map(Math.round)).data]")
        counts = collections.Counter(zip(data[0::4], data[1::4], data[2::4]))
        return collections.Counter({color: 4 * count / len(data) for color, count in counts.items()})


class Files(http.server.SimpleHTTPRequestHandler):
    def log_message(self, *_):
        pass


@contextlib.contextmanager
def open_site():
    signal.alarm(240)  # This ends the script if Chromium hangs.
    program = os.environ.get("CHROME") or os.environ.get("CHROME_PATH") or shutil.which("chromium")
    assert program, "Put chromium on the PATH, or set CHROME_PATH."
    files = functools.partial(Files, directory=os.environ["SITE"])
    server = http.server.ThreadingHTTPServer(("127.0.0.1", 0), files)
    threading.Thread(target=server.serve_forever, daemon=True).start()
    with tempfile.TemporaryDirectory(ignore_cleanup_errors=True) as profile:
        # Chromium reads its orders from descriptor 3, answers on 4, and ends when those close.
        command = ["sh", "-c", 'exec "$@" 3<&0 4>&1 >/dev/null 2>&1', "sh", program, "--headless",
                   "--no-sandbox", "--remote-debugging-pipe", f"--user-data-dir={profile}"]
        with subprocess.Popen(command, stdin=subprocess.PIPE, stdout=subprocess.PIPE) as process:
            tab = Tab(process)
            tab.call("Emulation.setDeviceMetricsOverride",
                     width=1400, height=2400, deviceScaleFactor=1, mobile=False)
            tab.call("Page.navigate", url=f"http://127.0.0.1:{server.server_port}/")
            yield tab
