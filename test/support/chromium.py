"""Serves the built site, and drives a headless Chromium over its debugging pipe."""
import contextlib
import fcntl
import functools
import http.server
import json
import os
import select
import shutil
import subprocess
import tempfile
import threading
import time

# How long anything may take, in seconds. Only a failure waits for all of it.
PATIENCE = 60


def find_chromium():
    names = [os.environ.get("CHROME_PATH"), os.environ.get("CHROME")]
    names += ["chromium", "chromium-browser", "google-chrome"]
    return next((path for name in names if name and (path := shutil.which(name))), None)


class SiteHandler(http.server.SimpleHTTPRequestHandler):
    def translate_path(self, path):
        # The site's content policy only lets a worklet come from the site itself.
        if path == "/worklet.js":
            return os.path.join(os.path.dirname(__file__), "worklet.js")
        return super().translate_path(path)

    def log_message(self, *_):
        pass


@contextlib.contextmanager
def serve(folder):
    handler = functools.partial(SiteHandler, directory=folder)
    with http.server.ThreadingHTTPServer(("127.0.0.1", 0), handler) as server:
        threading.Thread(target=server.serve_forever, daemon=True).start()
        try:
            yield f"http://127.0.0.1:{server.server_port}/"
        finally:
            server.shutdown()


class Tab:
    def __init__(self, commands, replies):
        self.commands, self.replies = commands, replies
        self.unread, self.last_id, self.session = b"", 0, {}
        target = self.call("Target.createTarget", url="about:blank")
        self.session = self.call("Target.attachToTarget", flatten=True, **target)
        self.call("Page.enable")

    def call(self, method, **params):
        self.last_id += 1
        message = {"id": self.last_id, "method": method, "params": params, **self.session}
        self.commands.write(json.dumps(message).encode() + b"\0")
        self.commands.flush()
        while (reply := self.next_message()).get("id") != self.last_id:
            pass
        assert "error" not in reply, f"{method}: {reply}"
        return reply["result"]

    def next_message(self):
        while b"\0" not in self.unread:
            assert select.select([self.replies], [], [], PATIENCE)[0], "Chromium isn't answering"
            more = self.replies.read(1 << 20)
            assert more, "Chromium has gone"
            self.unread += more
        message, self.unread = self.unread.split(b"\0", 1)
        return json.loads(message)

    def run(self, code):
        reply = self.call("Runtime.evaluate", expression=code, returnByValue=True, awaitPromise=True)
        assert "exceptionDetails" not in reply, f"{code}: {reply}"
        return reply["result"].get("value")

    def wait_for(self, code):
        deadline = time.monotonic() + PATIENCE
        while not self.run(f"Boolean({code})"):
            assert time.monotonic() < deadline, f"this never came true: {code}"
            time.sleep(0.02)

    def click(self, label):
        """Clicks with the mouse, since a browser allows sound only after a real press."""
        box = self.run(f"{control(label)}.getBoundingClientRect().toJSON()")
        x, y = box["x"] + box["width"] / 2, box["y"] + box["height"] / 2
        for kind in ["mousePressed", "mouseReleased"]:
            self.call("Input.dispatchMouseEvent", type=kind, x=x, y=y, button="left", clickCount=1)

    def key(self, kind, key, code=None, **more):
        """Sends a keyDown or a keyUp. A letter needs no code."""
        self.call("Input.dispatchKeyEvent", type=kind, key=key, code=code or f"Key{key.upper()}", **more)

    def slide(self, label, value):
        self.run(f"{control(label)}.value = {value}")
        self.run(f"{control(label)}.dispatchEvent(new Event('input', {{bubbles: true}}))")


def control(label):
    return f"""document.querySelector('[aria-label="{label}"]')"""


@contextlib.contextmanager
def open_tab(chromium):
    (its_input, commands), (replies, its_output) = os.pipe(), os.pipe()

    def connect_pipes():
        copies = [fcntl.fcntl(end, fcntl.F_DUPFD_CLOEXEC, 10) for end in (its_input, its_output)]
        os.dup2(copies[0], 3)
        os.dup2(copies[1], 4)

    with tempfile.TemporaryDirectory(ignore_cleanup_errors=True) as profile:
        flags = ["--headless", "--remote-debugging-pipe", f"--user-data-dir={profile}"]
        flags += ["--window-size=1400,1000", "--disable-audio-output", "--disable-background-networking"]

        # Chromium won't start as root with its sandbox. It's only ever shown our own page.
        if os.geteuid() == 0:
            flags.append("--no-sandbox")
        browser = subprocess.Popen(
            [chromium, *flags], preexec_fn=connect_pipes, close_fds=False,
            stdout=subprocess.DEVNULL, stderr=subprocess.DEVNULL,
        )
        os.close(its_input)
        os.close(its_output)
        try:
            # Chromium quits when its pipe is closed.
            with open(commands, "wb") as sent, open(replies, "rb", buffering=0) as received:
                yield Tab(sent, received)
        finally:
            with contextlib.suppress(subprocess.TimeoutExpired):
                browser.wait(10)
            browser.kill()
