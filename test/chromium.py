"""Opens the built site in Chromium, for what a page test can't set, such as the size of text."""
import functools
import http.server
import json
import os
import shutil
import subprocess
import tempfile
import threading
import time


class QuietFiles(http.server.SimpleHTTPRequestHandler):
    def log_message(self, *_):
        pass


class Tab:
    """One tab, driven by the DevTools protocol. Use it in a `with`, which closes the browser."""

    def __init__(self, site):
        files = functools.partial(QuietFiles, directory=site)
        self.server = http.server.ThreadingHTTPServer(("127.0.0.1", 0), files)
        threading.Thread(target=self.server.serve_forever, daemon=True).start()

        program = os.environ.get("CHROME_PATH") or shutil.which("chromium") or "google-chrome"
        self.profile = tempfile.mkdtemp()
        flags = ["--headless", "--remote-debugging-pipe", f"--user-data-dir={self.profile}"]
        if os.geteuid() == 0:
            flags.append("--no-sandbox")  # Chromium has none for root.

        # It takes commands on descriptor 3, and answers on 4.
        self.browser = subprocess.Popen(
            ["sh", "-c", 'exec "$@" 3<&0 4>&1 >/dev/null 2>&1', "sh", program, *flags],
            stdin=subprocess.PIPE,
            stdout=subprocess.PIPE,
        )
        self.unread, self.sent, self.session = b"", 0, {}
        target = self.send("Target.createTarget", url="about:blank")
        self.session = self.send("Target.attachToTarget", flatten=True, **target)

    def __enter__(self):
        return self

    def __exit__(self, *_):
        self.browser.communicate()  # It ends when its pipe is closed.
        self.server.shutdown()
        shutil.rmtree(self.profile, ignore_errors=True)

    def send(self, method, **params):
        self.sent += 1
        command = {"id": self.sent, "method": method, "params": params, **self.session}
        self.browser.stdin.write(json.dumps(command).encode() + b"\0")
        self.browser.stdin.flush()
        while True:
            while b"\0" not in self.unread:
                more = self.browser.stdout.read1()
                assert more, "Chromium has stopped"
                self.unread += more
            message, self.unread = self.unread.split(b"\0", 1)
            reply = json.loads(message)
            if reply.get("id") == self.sent:
                assert "error" not in reply, reply
                return reply["result"]

    def run(self, script):
        answer = self.send("Runtime.evaluate", expression=script, returnByValue=True, awaitPromise=True)
        assert "exceptionDetails" not in answer, answer
        return answer["result"].get("value")

    def wait_for(self, selector):
        deadline = time.monotonic() + 60
        while not self.run(f"document.querySelector({json.dumps(selector)}) != null"):
            assert time.monotonic() < deadline, f"{selector} never appeared"
            time.sleep(0.02)

    def open_game(self, save):
        address = f"http://127.0.0.1:{self.server.server_port}/"
        self.send("Page.navigate", url=address + "licenses.txt")
        self.wait_for("pre")
        self.run(f"localStorage.clear(); localStorage.quail = {json.dumps(json.dumps(save))}")
        self.send("Page.navigate", url=address)
        self.wait_for(".page")

    def click(self, label):
        self.run(f"""[...document.querySelectorAll("button, input")]
            .find(it => (it.ariaLabel ?? it.textContent.trim()) == {json.dumps(label)}).click()""")

    def resize(self, width, height):
        size = {"width": width, "height": height, "deviceScaleFactor": 1, "mobile": False}
        self.send("Emulation.setDeviceMetricsOverride", **size)

    def set_text_size(self, pixels):
        """This is the browser's own setting, which media queries in ems follow too."""
        self.send("Page.setFontSizes", fontSizes={"standard": pixels})
