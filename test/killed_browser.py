#!/usr/bin/env python3
"""Kills a real Chromium a second after a result appears, and looks for it on the next visit.

A page test can't do this, since its browser always closes properly.
"""
import contextlib, functools, http.server, json, os, shutil, signal, subprocess, tempfile, threading, time

CHROMIUM = os.environ.get("CHROME_PATH") or shutil.which("chromium") or shutil.which("google-chrome")

# Chromium has no sandbox to offer root.
FLAGS = ["--headless", "--disable-background-networking", "--remote-debugging-pipe"]
FLAGS += ["--no-sandbox"] if os.geteuid() == 0 else []

# These are Tuesday's in robot.tests.
RIBBON_PLANS = ["ze" + "z" * 45 + "45wzz", "7zzzzze" + "z" * 14 + "mzzzz8"]

# The script feeds the page its frames, so a night takes only moments.
FRAMES = """
  let waiting = [], now = 0;
  window.requestAnimationFrame = callback => waiting.push(callback);
  window.feed = async (count, milliseconds) => {
    for (let i = 0; i < count; i++) {
      now += milliseconds;
      for (const callback of waiting.splice(0)) callback(now);
      await new Promise(resolve => setTimeout(resolve));
    }
  };
"""


class Browser:
    """One run of Chromium with the game open, driven by the DevTools protocol over two pipes."""

    def __init__(self, profile):
        self.process = subprocess.Popen(
            ["sh", "-c", 'exec "$@" 3<&0 4>&1 >/dev/null 2>&1', "sh", CHROMIUM, *FLAGS, f"--user-data-dir={profile}"],
            stdin=subprocess.PIPE, stdout=subprocess.PIPE, start_new_session=True)
        self.session, self.count, self.unread = None, 0, b""

    def open_game(self):
        target = self.call("Target.createTarget", url="about:blank")["targetId"]
        self.session = self.call("Target.attachToTarget", targetId=target, flatten=True)["sessionId"]
        self.call("Page.enable")
        self.call("Page.addScriptToEvaluateOnNewDocument", source=FRAMES)
        self.call("Page.navigate", url=f"http://127.0.0.1:{server.server_port}/")
        self.expect(".tally dt", ["Requests"])

    def call(self, method, **params):
        self.count += 1
        message = {"id": self.count, "method": method, "params": params}
        if self.session:
            message["sessionId"] = self.session
        self.process.stdin.write(json.dumps(message).encode() + b"\0")
        self.process.stdin.flush()
        while True:
            while b"\0" not in self.unread:
                more = self.process.stdout.read1()
                assert more, "Chromium has gone"
                self.unread += more
            text, self.unread = self.unread.split(b"\0", 1)
            reply = json.loads(text)
            if reply.get("id") == self.count:
                return reply["result"]

    def run(self, script):
        reply = self.call("Runtime.evaluate", expression=script, awaitPromise=True, returnByValue=True)
        assert "exceptionDetails" not in reply, reply
        return reply["result"].get("value")

    def texts(self, selector):
        return self.run(f"[...document.querySelectorAll({selector!r})].map(it => it.ariaLabel ?? it.textContent)")

    def expect(self, selector, wanted):
        deadline = time.monotonic() + 20
        while (found := self.texts(selector)) != wanted:
            assert time.monotonic() < deadline, f"{selector} shows {found}, and not {wanted}"
            time.sleep(0.05)

    def choose_tuesday(self):
        self.run("document.querySelector('.week button').click()")

    def press(self, keys):
        for key in keys:
            for kind in ["keyDown", "keyUp"]:
                self.call("Input.dispatchKeyEvent", type=kind, key=key)

    def work_tuesday(self, plans):
        """Walks each plan as the one before it ends, and returns a second after the result appears."""
        self.choose_tuesday()
        for keys in plans:
            self.press("d" + keys)
            milliseconds = round(float(self.texts(".summary")[0].split()[0]) * 1000)
            self.press("d")
            self.run(f"feed(1, 0).then(() => feed({milliseconds // 200}, 200)).then(() => feed(1, {milliseconds % 200}))")
        self.run("(async () => { while (!document.querySelector('.verdict')) await feed(1, 250) })()")
        time.sleep(1)

    def close(self):
        self.session = None
        self.call("Browser.close")
        self.process.wait()

    def kill(self):
        with contextlib.suppress(ProcessLookupError):
            os.killpg(self.process.pid, signal.SIGKILL)
        self.process.wait()


@contextlib.contextmanager
def visit(profile):
    """Unless it has been closed, the browser is killed at the end."""
    browser = Browser(profile)
    try:
        browser.open_game()
        yield browser
    finally:
        browser.kill()


def expect_tuesday(browser, label, best):
    browser.expect(".week button:first-child", [label])
    browser.choose_tuesday()
    browser.expect(".best", [f"Your best: {best}"])


def a_star_and_a_ribbon_outlast_a_kill(profile):
    with visit(profile) as browser:
        browser.work_tuesday(["e"])
    with visit(profile) as browser:
        expect_tuesday(browser, "Tuesday, 1 star", "£0.00, and 12 of 12 bites")
        browser.work_tuesday(RIBBON_PLANS)

    # A visit that's killed before it has saved anything mustn't lose them either.
    for _ in range(2):
        with visit(profile) as browser:
            expect_tuesday(browser, "Tuesday, 2 stars and the ribbon", "£12.98, and 12 of 12 bites")


def older_results_are_kept_beside_a_new_one(profile):
    with visit(profile) as browser:
        # This is what the game saved before its results could outlast a kill.
        browser.run("""
          localStorage.records = '{"outcomes":[{"night":"friday","tips":2200,"bites":12}]}';
          localStorage.ribbons = '{"nights":["friday"]}';
        """)
        browser.work_tuesday(["e"])
        browser.close()

    # The disk now holds an older value of all that's saved, which mustn't win over the newer one.
    with visit(profile) as browser:
        browser.work_tuesday(RIBBON_PLANS)
    with visit(profile) as browser:
        expect_tuesday(browser, "Tuesday, 2 stars and the ribbon", "£12.98, and 12 of 12 bites")
        browser.expect(".week button:nth-child(4)", ["Friday, 3 stars and the ribbon"])


class QuietHandler(http.server.SimpleHTTPRequestHandler):
    def log_message(self, *_):
        pass


def give_up(*_):
    raise TimeoutError("the script has taken five minutes")


signal.signal(signal.SIGALRM, give_up)
signal.alarm(300)
handler = functools.partial(QuietHandler, directory=os.environ["SITE"])
server = http.server.ThreadingHTTPServer(("127.0.0.1", 0), handler)
threading.Thread(target=server.serve_forever, daemon=True).start()
for check in [a_star_and_a_ribbon_outlast_a_kill, older_results_are_kept_beside_a_new_one]:
    with tempfile.TemporaryDirectory(ignore_cleanup_errors=True) as profile:
        check(profile)
