#!/usr/bin/env python3
"""Opens the built site in Chromium, and wipes its canvases as a reset of the graphics card does.

A page test can't wipe a canvas, which is why this is a script.
"""
import fcntl
import functools
import http.server
import json
import os
import shutil
import signal
import subprocess
import sys
import tempfile
import threading

# Runs in the page, and gives the names of the canvases that didn't come back as they were.
CHECK = """(async () => {
  const pause = ms => new Promise(done => setTimeout(done, ms));
  const drawn = async selector => {
    while (!document.querySelector(selector)) await pause(50);
    await pause(500);
  };

  const lost = [];
  const wipeEach = async () => {
    for (const canvas of document.querySelectorAll("canvas")) {
      const before = canvas.toDataURL();
      canvas.dispatchEvent(new Event("contextlost"));
      canvas.getContext("2d").reset();
      if (canvas.toDataURL() == before) throw new Error("a canvas was never painted");
      canvas.dispatchEvent(new Event("contextrestored"));
      for (let tries = 0; tries < 20 && canvas.toDataURL() != before; tries++) await pause(100);
      if (canvas.toDataURL() != before) lost.push(canvas.id || canvas.parentElement.textContent);
    }
  };

  await drawn("#scenery");
  document.querySelector("button[aria-label=Kitchens]").click();
  await drawn("dialog canvas");
  await wipeEach();
  document.querySelector("button[aria-label=Close]").click();
  document.querySelector("button[aria-label=Build]").click();
  await drawn("#draft-scenery");
  await wipeEach();
  return lost;
})()"""


class QuietFiles(http.server.SimpleHTTPRequestHandler):
    def log_message(self, *_):
        pass


class Chromium:
    """Chromium takes DevTools calls on descriptor 3, and answers on 4."""

    def __init__(self, profile):
        (their_calls, calls), (answers, their_answers) = os.pipe(), os.pipe()

        def connect():
            spare = [fcntl.fcntl(end, fcntl.F_DUPFD, 5) for end in (their_calls, their_answers)]
            os.dup2(spare[0], 3)
            os.dup2(spare[1], 4)

        program = os.environ.get("CHROME_PATH") or shutil.which("chromium")

        # Its own sandbox can't start in most containers, and it opens nothing but this site.
        flags = ["--headless", "--no-sandbox", "--disable-gpu", "--remote-debugging-pipe"]
        self.process = subprocess.Popen(
            [program, *flags, f"--user-data-dir={profile}"],
            preexec_fn=connect, close_fds=False, stderr=subprocess.DEVNULL,
        )
        os.close(their_calls)
        os.close(their_answers)
        self.calls, self.answers, self.unread, self.count = calls, answers, b"", 0

    def call(self, method, session=None, **params):
        self.count += 1
        message = {"id": self.count, "method": method, "params": params}
        if session:
            message["sessionId"] = session
        os.write(self.calls, json.dumps(message).encode() + b"\0")
        return self.wait_for(lambda answer: answer.get("id") == self.count)["result"]

    def wait_for(self, is_wanted):
        while True:
            while b"\0" not in self.unread:
                self.unread += os.read(self.answers, 65536) or sys.exit("Chromium has gone")
            text, self.unread = self.unread.split(b"\0", 1)
            if is_wanted(answer := json.loads(text)):
                return answer


def check(browser, url):
    target = browser.call("Target.createTarget", url="about:blank")["targetId"]
    tab = browser.call("Target.attachToTarget", targetId=target, flatten=True)["sessionId"]
    browser.call("Page.enable", tab)
    browser.call("Page.navigate", tab, url=url)
    browser.wait_for(lambda answer: answer.get("method") == "Page.loadEventFired")
    outcome = browser.call(
        "Runtime.evaluate", tab, expression=CHECK, awaitPromise=True, returnByValue=True
    )["result"]
    if outcome.get("value") != []:
        sys.exit(f"These weren't painted again: {outcome.get('value', outcome)}")


def main():
    signal.signal(signal.SIGALRM, lambda *_: sys.exit("The page took too long"))
    signal.alarm(180)
    files = functools.partial(QuietFiles, directory=os.environ["SITE"])
    server = http.server.ThreadingHTTPServer(("127.0.0.1", 0), files)
    threading.Thread(target=server.serve_forever, daemon=True).start()
    with tempfile.TemporaryDirectory(ignore_cleanup_errors=True) as profile:
        browser = Chromium(profile)
        try:
            check(browser, f"http://127.0.0.1:{server.server_port}/")
        finally:
            browser.process.terminate()
            browser.process.wait()


main()
