"""Drives the built site in a real Chromium, for what a page test can't do: to kill the browser, or
to change its settings."""
import functools
import http.server
import json
import os
import pathlib
import shutil
import signal
import subprocess
import tempfile
import threading
import time

saves = pathlib.Path(__file__).parent.parent / "saves"


def save(name):
    return (saves / f"{name}.json").read_text().strip()


class QuietHandler(http.server.SimpleHTTPRequestHandler):
    def log_message(self, *_):
        pass


class Browser:
    """One profile, with a server of its own on the loopback address. Steps go to its newest tab."""

    def __enter__(self):
        handler = functools.partial(QuietHandler, directory=os.environ["SITE"])
        self.server = http.server.ThreadingHTTPServer(("127.0.0.1", 0), handler)
        threading.Thread(target=self.server.serve_forever, daemon=True).start()
        self.origin = f"http://127.0.0.1:{self.server.server_port}"
        self.profile = tempfile.mkdtemp()
        self.start()
        return self

    def __exit__(self, *_):
        self.kill()
        self.server.shutdown()
        shutil.rmtree(self.profile, ignore_errors=True)

    def start(self):
        program = os.environ.get("CHROME_PATH") or "chromium"
        flags = ["--headless", "--remote-debugging-pipe", f"--user-data-dir={self.profile}"]

        # Chromium won't start as root with its sandbox on.
        if os.geteuid() == 0:
            flags.append("--no-sandbox")

        # It takes commands on descriptor 3, and answers on 4.
        self.process = subprocess.Popen(
            ["sh", "-c", 'exec "$@" 3<&0 4>&1 </dev/null >/dev/null 2>&1', "sh", program, *flags],
            stdin=subprocess.PIPE,
            stdout=subprocess.PIPE,
            start_new_session=True,
        )
        self.last_id, self.unread = 0, b""
        self.open_tab()

    def open_tab(self):
        self.session = None
        tab = self.call("Target.createTarget", url="about:blank")["targetId"]
        self.session = self.call("Target.attachToTarget", targetId=tab, flatten=True)["sessionId"]
        self.resize(1366, 768)

    def kill(self):
        os.killpg(self.process.pid, signal.SIGKILL)
        self.process.wait()

    def call(self, method, session=None, **params):
        self.last_id += 1
        command = {"id": self.last_id, "method": method, "params": params}
        if self.session:
            command["sessionId"] = session or self.session
        self.process.stdin.write(json.dumps(command).encode() + b"\0")
        self.process.stdin.flush()
        while True:
            while b"\0" not in self.unread:
                more = self.process.stdout.read1()
                assert more, "Chromium has gone"
                self.unread += more
            message, self.unread = self.unread.split(b"\0", 1)
            reply = json.loads(message)
            if reply.get("id") == self.last_id:
                assert "error" not in reply, reply
                return reply["result"]

    def run(self, script):
        reply = self.call("Runtime.evaluate", expression=script, returnByValue=True, awaitPromise=True)
        assert "exceptionDetails" not in reply, reply
        return reply["result"].get("value")

    def wait_for(self, condition):
        deadline = time.monotonic() + 30
        while not self.run(f"Boolean({condition})"):
            assert time.monotonic() < deadline, f"still false: {condition}"
            time.sleep(0.02)

    def resize(self, width, height):
        self.call(
            "Emulation.setDeviceMetricsOverride",
            width=width, height=height, deviceScaleFactor=1, mobile=False,
        )

    def store(self, **texts):
        """Puts texts in local storage, as an earlier version of the page would have."""
        self.call("Page.navigate", url=f"{self.origin}/icon.svg")
        self.wait_for("location.pathname == '/icon.svg'")
        for key, text in texts.items():
            self.run(f"localStorage.setItem({json.dumps(key)}, {json.dumps(text)})")

    def open_shop(self):
        self.call("Page.navigate", url=f"{self.origin}/")
        self.wait_for("document.querySelector('main')")

    def texts(self, selector):
        return self.run(
            f"[...document.querySelectorAll({json.dumps(selector)})].map(it => it.innerText.trim())"
        )

    def click(self, label):
        button = f"""[...document.querySelectorAll('button:enabled')]
            .find(it => (it.ariaLabel ?? it.innerText.trim()) == {json.dumps(label)})"""
        self.wait_for(button)
        self.run(f"{button}.click()")

    def ask(self, price):
        self.wait_for("document.querySelector('#price')")
        self.run("document.querySelector('#price').focus(); document.activeElement.select()")
        self.call("Input.insertText", text=str(price))
        self.click("Ask")
