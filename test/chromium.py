"""Serves a built site on the loopback address, and drives it in a real Chromium."""
import contextlib
import functools
import http.server
import json
import os
import shutil
import signal
import subprocess
import tempfile
import threading

MOUSE_BUTTONS = {"left": 1, "right": 2, "middle": 4}


class Tab:
    """Speaks the DevTools protocol, whose messages are JSON and end with a zero byte."""

    def __init__(self, process, server):
        self.process = process
        self.server = server
        self.address = f"http://127.0.0.1:{server.server_port}/"
        self.unread = b""
        self.last_id = 0
        self.pointer = {"x": 0, "y": 0}
        self.buttons = 0
        self.session = self.attach(self.call_browser("Target.createTarget", url="about:blank"))
        self.call("Page.enable")

    def attach(self, target):
        return self.call_browser("Target.attachToTarget", flatten=True, targetId=target["targetId"])

    def call(self, method, **params):
        return self.call_in(self.session, method, **params)

    def call_browser(self, method, **params):
        return self.call_in({}, method, **params)

    def call_in(self, session, method, **params):
        self.last_id += 1
        request = {"id": self.last_id, "method": method, "params": params, **session}
        self.process.stdin.write(json.dumps(request).encode() + b"\0")
        self.process.stdin.flush()
        while (reply := self.next_message()).get("id") != self.last_id:
            pass
        if "error" in reply:
            raise RuntimeError(f"{method}: {reply['error']}")
        return reply["result"]

    def next_message(self):
        while b"\0" not in self.unread:
            more = self.process.stdout.read1()
            if not more:
                raise RuntimeError("Chromium has stopped")
            self.unread += more
        message, self.unread = self.unread.split(b"\0", 1)
        return json.loads(message)

    def evaluate(self, expression, session=None):
        options = {"expression": expression, "returnByValue": True, "awaitPromise": True}
        reply = self.call_in(session or self.session, "Runtime.evaluate", **options)
        if "exceptionDetails" in reply:
            raise RuntimeError(f"{expression}: {reply['result']}")
        return reply["result"].get("value")

    def load(self, first_script):
        self.call("Page.addScriptToEvaluateOnNewDocument", source=first_script)
        self.call("Page.navigate", url=self.address)

    # These count as a person's own keys, which a browser needs before it allows sound.
    def key_down(self, key):
        self.call("Input.dispatchKeyEvent", type="keyDown", **key)

    def key_up(self, key):
        self.call("Input.dispatchKeyEvent", type="keyUp", **key)

    def focus(self, selector):
        self.evaluate(f"document.querySelector({json.dumps(selector)}).focus()")

    def press_in(self, selector, key):
        self.focus(selector)
        self.key_down(key)
        self.key_up(key)

    def point_at(self, selector):
        self.pointer = self.evaluate(f"""{{
          const element = document.querySelector({json.dumps(selector)});
          element.scrollIntoView({{ block: "nearest" }});
          const box = element.getBoundingClientRect();
          ({{ x: box.x + box.width / 2, y: box.y + box.height / 2 }});
        }}""")
        held = [button for button in MOUSE_BUTTONS if self.is_down(button)]
        self.send_mouse("mouseMoved", button=(held + ["none"])[0])

    def is_down(self, button):
        return self.buttons & MOUSE_BUTTONS[button] != 0

    def mouse_down(self, button):
        self.buttons |= MOUSE_BUTTONS[button]
        self.send_mouse("mousePressed", button=button, clickCount=1)

    def mouse_up(self, button):
        self.buttons &= ~MOUSE_BUTTONS[button]
        self.send_mouse("mouseReleased", button=button, clickCount=1)

    def send_mouse(self, type, **more):
        self.call("Input.dispatchMouseEvent", type=type, buttons=self.buttons, **self.pointer, **more)

    def click(self, selector):
        self.point_at(selector)
        self.mouse_down("left")
        self.mouse_up("left")

    def touch(self, selector):
        self.point_at(selector)
        self.call("Input.dispatchTouchEvent", type="touchStart", touchPoints=[self.pointer])
        self.call("Input.dispatchTouchEvent", type="touchEnd", touchPoints=[])


def find_chromium():
    # The headless shell comes last, since it can't load the extension in screen_reader.py.
    names = [os.environ.get("CHROME"), os.environ.get("CHROME_PATH")]
    names += ["chromium", "chromium-browser", "google-chrome", "chrome-headless-shell"]
    for name in names:
        if name and shutil.which(name):
            return name
    raise RuntimeError("Chromium isn't on PATH, and CHROME_PATH doesn't name it")


class QuietFiles(http.server.SimpleHTTPRequestHandler):
    def do_GET(self):
        if self.server.fault is None:
            self.send_file()
        else:
            self.server.fault(self)

    def send_file(self):
        super().do_GET()

    def log_message(self, *_):
        pass


@contextlib.contextmanager
def open_tab(site, flags=()):
    files = functools.partial(QuietFiles, directory=site)
    server = http.server.ThreadingHTTPServer(("127.0.0.1", 0), files)
    server.fault = None
    threading.Thread(target=server.serve_forever, daemon=True).start()

    with tempfile.TemporaryDirectory(ignore_cleanup_errors=True) as profile:
        command = [
            find_chromium(),
            "--headless",
            "--mute-audio",
            "--remote-debugging-pipe",
            "--disable-background-networking",
            "--autoplay-policy=document-user-activation-required",
            "--window-size=500,700",
            f"--user-data-dir={profile}",
            *flags,
        ]
        if os.environ.get("STET_NO_BROWSER_SANDBOX") == "1":
            command.append("--no-sandbox")

        # Chromium reads requests from descriptor 3, and replies on 4. It quits if they're closed.
        process = subprocess.Popen(
            ["sh", "-c", 'exec "$@" 3<&0 4>&1 </dev/null >/dev/null 2>&1', "sh", *command],
            stdin=subprocess.PIPE,
            stdout=subprocess.PIPE,
            start_new_session=True,
        )
        try:
            yield Tab(process, server)
        finally:
            os.killpg(process.pid, signal.SIGKILL)
            process.wait()
            server.shutdown()
