"""A real Chromium, for what a scene can't see: where each word is drawn, and which pixels it inks."""
import contextlib
import itertools
import json
import os
import pathlib
import select
import shutil
import subprocess
import sys
import time


class Tab:
    def __init__(self, commands, replies):
        self.commands, self.replies, self.ids = commands, replies, itertools.count(1)
        self.unread, self.target, self.session = b"", None, {}

    def send(self, method, **params):
        command = {"id": next(self.ids), "method": method, "params": params, **self.session}
        self.commands.write(json.dumps(command).encode() + b"\0")
        while True:
            while b"\0" not in self.unread:
                assert select.select([self.replies], [], [], 60)[0], f"{method} got no reply"
                more = self.replies.read(1 << 20)
                assert more, "Chromium has stopped"
                self.unread += more
            message, self.unread = self.unread.split(b"\0", 1)
            reply = json.loads(message)
            if reply.get("id") == command["id"]:
                assert "error" not in reply, (method, reply)
                return reply["result"]

    def run(self, function, *arguments):
        """Calls a JavaScript function in the page."""
        reply = self.send(
            "Runtime.evaluate", expression=f"({function})(...{json.dumps(arguments)})",
            awaitPromise=True, returnByValue=True)
        assert "exceptionDetails" not in reply, reply
        return reply["result"].get("value")

    def wait_for(self, selector, step=lambda: None):
        deadline = time.monotonic() + 30
        while not self.run("it => !!document.querySelector(it)", selector):
            assert time.monotonic() < deadline, f"the page never showed {selector}"
            step()
            time.sleep(0.1)

    def open(self, person, path, size):
        """Replaces the tab, since one with unsent typing would ask before it went elsewhere."""
        self.session = {}
        if self.target:
            self.send("Target.closeTarget", **self.target)
        self.target = self.send("Target.createTarget", url="about:blank")
        self.session = self.send("Target.attachToTarget", flatten=True, **self.target)
        self.send("Emulation.setEmulatedMedia", features=[
            {"name": "prefers-reduced-motion", "value": "reduce"}])
        self.send("Emulation.setDeviceMetricsOverride",
                  width=size[0], height=size[1], deviceScaleFactor=1, mobile=False)
        for cookie in person.cookies:
            self.send("Network.setCookie", name=cookie.name, value=cookie.value,
                      url=os.environ["URL"], path="/", secure=bool(cookie.secure))
        self.send("Page.navigate", url=os.environ["URL"] + path)
        self.wait_for("main")
        self.run("() => new Promise(done => document.readyState == 'complete' ? done() : onload = done)")

    def click(self, selector, until):
        """Clicks again if nothing comes of it, since the page shows before its script has come."""
        self.wait_for(until, lambda: self.run("it => document.querySelector(it)?.click()", selector))

    def type(self, selector, text):
        self.run("it => { const field = document.querySelector(it); field.focus(); field.select() }",
                 selector)
        self.send("Input.insertText", text=text)

    def keep_still(self):
        """Stops the caret, and any fade or spinner."""
        self.run("""() => {
            document.activeElement.blur()
            document.getAnimations().forEach(it => it.cancel())
        }""")

    def picture(self):
        """The window, as a PNG in base64."""
        return self.send("Page.captureScreenshot", optimizeForSpeed=True)["data"]


@contextlib.contextmanager
def chromium():
    program = os.environ.get("CHROME_PATH") or shutil.which("chromium")
    if not program:
        pathlib.Path(os.environ["SKIP_FILE"]).write_text("There's no Chromium.")
        sys.exit()

    # It takes commands on descriptor 3, and replies on 4. It only opens this project's own pages.
    browser = subprocess.Popen(
        ["sh", "-c", 'exec "$@" 3<&0 4>&1 >/dev/null 2>&1', "sh", program, "--headless",
         "--no-sandbox", "--no-proxy-server", "--disable-background-networking",
         "--disable-partial-raster",  # Otherwise a curve's edge changes when its neighbor is redrawn.
         "--remote-debugging-pipe", f"--user-data-dir={os.path.abspath('profile')}"],
        stdin=subprocess.PIPE, stdout=subprocess.PIPE, bufsize=0)
    try:
        yield Tab(browser.stdin, browser.stdout)
    finally:
        browser.stdin.close()  # That tells it to quit.
        browser.wait(60)
