"""Drives real tabs of the built site, each in a process of its own, by the DevTools protocol."""
import concurrent.futures
import contextlib
import fcntl
import functools
import http.server
import itertools
import json
import os
import shutil
import subprocess
import tempfile
import threading
import time

PATIENCE = 120


def find_chromium():
    names = [os.environ.get("CHROME"), os.environ.get("CHROME_PATH"), "chromium", "google-chrome"]
    return next((name for name in names if name and shutil.which(name)), None)


# Stands in for a slow page. Once `isSlow` is set, the next reading of storage doesn't return until
# the test lets it, and meanwhile the tab hears nothing of the others.
SLOW_READING = """{
  const getItem = Storage.prototype.getItem
  Storage.prototype.getItem = function (key) {
    const text = getItem.call(this, key)
    if (window.isSlow && key == "sheepfold") {
      isSlow = false
      const request = new XMLHttpRequest()
      request.open("GET", "/hold", false)
      request.send()
    }
    return text
  }
}"""


class Files(http.server.SimpleHTTPRequestHandler):
    def do_GET(self):
        if self.path == "/hold":
            self.server.held.release()
            self.server.freed.acquire(timeout=PATIENCE)
        super().do_GET()

    def log_message(self, *_):
        pass


class Browser:
    def __init__(self, site):
        files = functools.partial(Files, directory=site)
        self.server = http.server.ThreadingHTTPServer(("127.0.0.1", 0), files)
        self.server.held, self.server.freed = threading.Semaphore(0), threading.Semaphore(0)
        threading.Thread(target=self.server.serve_forever, daemon=True).start()
        self.origin = f"http://127.0.0.1:{self.server.server_port}"
        self.profile = tempfile.mkdtemp()
        (its_input, self.requests), (replies, its_output) = os.pipe(), os.pipe()

        # Chromium reads from descriptor 3, and writes to 4.
        def connect():
            ends = [fcntl.fcntl(end, fcntl.F_DUPFD, 10) for end in (its_input, its_output)]
            os.dup2(ends[0], 3)
            os.dup2(ends[1], 4)

        self.process = subprocess.Popen(
            [find_chromium(), "--headless", "--no-sandbox", "--remote-debugging-pipe",
             f"--user-data-dir={self.profile}"],
            preexec_fn=connect, close_fds=False,
            stdout=subprocess.DEVNULL, stderr=subprocess.DEVNULL,
        )
        os.close(its_input)
        os.close(its_output)
        self.ids, self.waiting = itertools.count(1), {}
        threading.Thread(target=self.hear, args=[replies], daemon=True).start()

    def __enter__(self):
        return self

    def __exit__(self, *_):
        self.send("Browser.close")
        try:
            self.process.wait(10)
        finally:
            self.process.kill()
            self.server.shutdown()
            shutil.rmtree(self.profile, ignore_errors=True)

    @contextlib.contextmanager
    def while_a_tab_is_slow(self):
        assert self.server.held.acquire(timeout=PATIENCE), "no tab read its storage"
        try:
            yield
        finally:
            self.server.freed.release()

    def hear(self, replies):
        rest = b""
        while chunk := os.read(replies, 1 << 20):
            *messages, rest = (rest + chunk).split(b"\0")
            for message in map(json.loads, messages):
                if "error" in message:
                    self.waiting.pop(message["id"]).set_exception(RuntimeError(message["error"]))
                elif "id" in message:
                    self.waiting.pop(message["id"]).set_result(message["result"])

    def send(self, method, session=None, **params):
        """Returns the reply's future, so that two tabs can be kept busy at once."""
        request = {"id": next(self.ids), "method": method, "params": params}
        reply = self.waiting[request["id"]] = concurrent.futures.Future()
        if session:
            request["sessionId"] = session
        os.write(self.requests, json.dumps(request).encode() + b"\0")
        return reply

    def call(self, method, session=None, **params):
        return self.send(method, session, **params).result(PATIENCE)


class Tab:
    def __init__(self, browser, script=None, is_hidden=False):
        """The tab starts blank. `script` runs before each page that it loads."""
        self.browser = browser
        self.target = browser.call(
            "Target.createTarget", url="about:blank", newWindow=not is_hidden, background=is_hidden,
        )["targetId"]
        self.session = browser.call(
            "Target.attachToTarget", targetId=self.target, flatten=True,
        )["sessionId"]
        self.call("Page.enable")
        if script:
            self.call("Page.addScriptToEvaluateOnNewDocument", source=script)

    def send(self, method, **params):
        return self.browser.send(method, self.session, **params)

    def call(self, method, **params):
        return self.send(method, **params).result(PATIENCE)

    def start(self, script):
        return self.send("Runtime.evaluate", expression=script, returnByValue=True, awaitPromise=True)

    def run(self, script):
        reply = self.start(script).result(PATIENCE)
        assert "exceptionDetails" not in reply, reply
        return reply["result"].get("value")

    def wait_for(self, condition):
        deadline = time.monotonic() + PATIENCE
        while not self.run(f"!!({condition})"):
            assert time.monotonic() < deadline, f"it never came true that {condition}"
            time.sleep(0.02)

    def begin_visit(self, address):
        self.call("Page.navigate", url=self.browser.origin + address)

    def visit(self, address):
        self.begin_visit(address)
        return self.settle()

    def settle(self):
        """Waits until the page has loaded, and has dealt with any link."""
        self.wait_for("document.querySelector('#hill') && !location.hash")
        return self

    def close(self):
        self.browser.call("Target.closeTarget", targetId=self.target)
