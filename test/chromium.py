# Drives the built page through DevTools, for what a page test can't do. Here the browser aims and
# flings a touch as it does a real finger's, and the device's clock can move on by itself.
import functools, http.server, json, os, shutil, subprocess, tempfile, threading, time

PHONE, LAPTOP = (390, 844), (1280, 900)
FRIDAY, SATURDAY, SUNDAY, MONDAY = "2027-02-26", "2027-02-27", "2027-02-28", "2027-03-01"


def quarter(clock):
    """The quarter hour that starts at a time such as 2315 or 130."""
    return (clock // 100 + 5) % 24 * 4 + clock % 100 // 15


def row(usual, value, *spans):
    return [value if any(quarter(a) <= at < quarter(b) for a, b in spans) else usual for at in range(56)]


def feeds(*starts, is_unfinished=False):
    return {"baby": row("asleep", "feeding", *((it, it + 30) for it in starts)), "is_unfinished": is_unfinished}


def household(nights={}):
    """Ana is on duty until 1 am and then Bo. Kit feeds at 11 pm, 2 am and 5 am on Saturday."""
    places = row("up", "in_bed", (2200, 700))
    return {
        "family": {"baby": "Kit", "names": {"first": "Ana", "second": "Bo"}, "settling": {"first": 20, "second": 10}},
        "nights": {SATURDAY: feeds(2300, 200, 500), **nights},
        "plan": {
            "duty": row("second", "first", (1900, 100)),
            "places": {"first": places, "second": places},
            "only_feeder": [None] * 56,
        },
        "is_example": False,
    }


SATURDAY_ALONE = {SATURDAY: [quarter(it) for it in (2300, 2315, 200, 215, 500, 515)]}


def track(date):
    return f'[data-date="{date}"] .track'


# This runs before the page does. Its clock is `ahead` of the machine's.
CLOCK = """
window.ahead = Date.parse("%sZ") - Date.now()
window.Date = class extends Date {
  constructor(...parts) { super(...parts.length ? parts : [Date.now()]) }
  static now() { return super.now() + ahead }
}
"""


class Site(http.server.SimpleHTTPRequestHandler):
    def log_message(self, *_):
        pass


class Chromium:
    def __init__(self, *flags):
        self.flags = flags

    def __enter__(self):
        site = functools.partial(Site, directory=os.environ["SITE"])
        self.server = http.server.ThreadingHTTPServer(("127.0.0.1", 0), site)
        threading.Thread(target=self.server.serve_forever, daemon=True).start()

        # DevTools reads descriptor 3, and writes descriptor 4.
        chromium = os.environ.get("CHROME") or os.environ.get("CHROME_PATH") or shutil.which("chromium")
        self.folder = tempfile.TemporaryDirectory(ignore_cleanup_errors=True)
        self.process = subprocess.Popen([
            "sh", "-c", 'exec "$@" 3<&0 4>&1 </dev/null >/dev/null 2>&1', "sh", chromium, "--headless",
            "--no-sandbox", "--remote-debugging-pipe", f"--user-data-dir={self.folder.name}", *self.flags,
        ], stdin=subprocess.PIPE, stdout=subprocess.PIPE)
        self.watchdog = threading.Timer(600, self.process.kill)
        self.watchdog.start()
        self.sent, self.unread = 0, b""
        return self

    def __exit__(self, *_):
        self.watchdog.cancel()
        self.process.terminate()
        self.process.wait()
        self.folder.cleanup()
        self.server.shutdown()

    def call(self, method, session={}, **params):
        self.sent += 1
        message = {"id": self.sent, "method": method, "params": params, **session}
        self.process.stdin.write(json.dumps(message).encode() + b"\0")
        self.process.stdin.flush()
        while True:
            while b"\0" not in self.unread:
                more = self.process.stdout.read1()
                assert more, "Chromium has stopped"
                self.unread += more
            text, self.unread = self.unread.split(b"\0", 1)
            reply = json.loads(text)
            if reply.get("id") == self.sent:
                assert "error" not in reply, f"{method}: {reply['error']}"
                return reply["result"]


class Tab:
    """A phone's presses are a finger's, and a laptop's are a mouse's."""

    def __init__(self, browser, saved, size=PHONE, now="2027-03-01T10:00"):
        self.browser, self.is_phone = browser, size[0] < 500
        self.target = browser.call("Target.createTarget", url="about:blank")
        self.session = browser.call("Target.attachToTarget", flatten=True, **self.target)
        width, height = size
        self.call("Emulation.setDeviceMetricsOverride", width=width, height=height, deviceScaleFactor=1, mobile=self.is_phone)
        self.call("Emulation.setTouchEmulationEnabled", enabled=self.is_phone)
        self.call("Emulation.setTimezoneOverride", timezoneId="UTC")
        self.call("Page.enable")
        storing = f"localStorage.household = {json.dumps(json.dumps(saved))}" if saved else "localStorage.clear()"
        self.call("Page.addScriptToEvaluateOnNewDocument", source=CLOCK % now + storing)
        self.call("Page.navigate", url=f"http://127.0.0.1:{browser.server.server_port}/")
        self.until("document.querySelector('.track')")

    def __enter__(self):
        return self

    def __exit__(self, *_):
        self.browser.call("Target.closeTarget", **self.target)

    def call(self, method, **params):
        return self.browser.call(method, self.session, **params)

    def run(self, script):
        reply = self.call("Runtime.evaluate", expression=script, returnByValue=True, awaitPromise=True)
        assert "exceptionDetails" not in reply, f"{script}: {reply['result']}"
        return reply["result"].get("value")

    def until(self, condition):
        deadline = time.time() + 30
        while not self.run(f"Boolean({condition})"):
            assert time.time() < deadline, f"never true: {condition}"
            time.sleep(0.02)

    def draw(self):
        self.run("new Promise(done => requestAnimationFrame(() => requestAnimationFrame(done)))")

    def rest(self):
        """Waits until the page has been still for just over half a second."""
        self.run("""new Promise(done => {
          let place, since
          requestAnimationFrame(function look() {
            if (place != visualViewport.pageTop) [place, since] = [visualViewport.pageTop, performance.now()]
            performance.now() - since > 520 ? done() : requestAnimationFrame(look)
          })
        })""")

    def texts(self, selector):
        return self.run(f"[...document.querySelectorAll({json.dumps(selector)})].map(it => it.textContent)")

    def finish_animating(self):
        self.run("Promise.allSettled(document.getAnimations().map(it => it.finished))")

    def longest_stretches(self):
        return self.texts("#bars-longest b")

    def saved(self):
        return self.run("JSON.parse(localStorage.household)")

    def wakings(self):
        """Each recorded night, with the quarter hours in which the baby is up."""
        nights = self.saved()["nights"].items()
        return {date: [at for at, baby in enumerate(it["baby"]) if baby != "asleep"] for date, it in nights}

    def element(self, selector, text=""):
        return f"[...document.querySelectorAll({json.dumps(selector)})].find(it => it.textContent.includes({json.dumps(text)}))"

    def box(self, selector, text=""):
        return self.run(f"{self.element(selector, text)}.getBoundingClientRect().toJSON()")

    def middle(self, selector, text=""):
        box = self.box(selector, text)
        return box["x"] + box["width"] / 2, box["y"] + box["height"] / 2

    def spot(self, line, clock, below=0):
        """The middle of a quarter hour on a row, or a point below that."""
        box = self.box(line)
        return box["x"] + box["width"] * (quarter(clock) + 0.5) / 56, box["y"] + box["height"] / 2 + below

    def scroll_to(self, top):
        self.run(f"scrollTo(0, {top})")
        self.rest() if self.is_phone else self.draw()

    def center(self, selector):
        self.run(f"{self.element(selector)}.scrollIntoView({{ block: 'center' }})")
        self.rest()

    def put_level(self, selector, point):
        """Scrolls an element level with a point, as nearly as the page can."""
        self.scroll_to(f"scrollY + {self.middle(selector)[1] - point[1]}")

    def stroke(self, *points, radius=1, at=None, clicks=1, button="left"):
        """Presses the first point, and lets go at the last. Each step is stamped 16 ms after the
        one before, from `at`, so a slow machine doesn't change how quick the hand was."""
        at = at or time.time()
        for i, (x, y) in enumerate([*points, points[-1]]):
            stamp, is_last = at + i * 0.016, i == len(points)
            time.sleep(max(0, stamp - time.time()))
            if self.is_phone:
                kind = "touchStart" if i == 0 else "touchEnd" if is_last else "touchMove"
                fingers = [] if is_last else [{"x": x, "y": y, "radiusX": radius, "radiusY": radius}]
                self.call("Input.dispatchTouchEvent", type=kind, touchPoints=fingers, timestamp=stamp)
            else:
                kind = "mousePressed" if i == 0 else "mouseReleased" if is_last else "mouseMoved"
                self.call("Input.dispatchMouseEvent", type=kind, x=x, y=y, button=button, clickCount=clicks, timestamp=stamp)
        self.draw()

    def press(self, selector, text=""):
        self.stroke(self.middle(selector, text))
        self.rest()

    def press_twice(self, selector, text=""):
        at, point = time.time(), self.middle(selector, text)
        self.stroke(point, at=at)
        self.stroke(point, at=at + 0.15, clicks=2)
        self.rest()

    def suspend_until(self, now, events=("document.visibilitychange", "window.pageshow", "window.focus")):
        """The clock moves on while the timers stand still, and the page is then shown again."""
        self.run(f"ahead += Date.parse('{now}Z') - Date.now()")
        for target, name in (event.split(".") for event in events):
            self.run(f"{target}.dispatchEvent(new Event('{name}'))")

    def edit(self, date):
        self.press(f'[data-date="{date}"] .name')


def expect(found, wanted, when=""):
    assert found == wanted, f"{when}\n   found: {found}\n  wanted: {wanted}"


def run(*tests):
    """Runs them all, even if one fails."""
    faults = []
    with Chromium() as browser:
        for test in tests:
            try:
                test(browser)
            except AssertionError as fault:
                faults.append(f"{test.__name__}: {fault}")
    if faults:
        raise SystemExit("\n".join(faults))
