#!/usr/bin/env python3
# Photographs the example family in Chromium, and reads the colors back. A page test can measure
# where a piece is, but not whether it can be seen.
import functools, http.server, itertools, json, math, os, shutil, struct, subprocess, tempfile
import threading, zlib

THEMES = {
    "the page's own colors": [],
    "a light high-contrast theme": ["--force-high-contrast"],
    "a dark high-contrast theme": ["--force-high-contrast", "--force-dark-mode"],
}

# Each ink, and all that's drawn in it: its pieces, and the key that says what it means.
INKS = {
    "asleep": [".night:not(.unrecorded) .track"],
    "awake": [".waking.awake", ".brushes .awake"],
    "feeding": [".waking.feeding", ".brushes .feeding", ".block.only"],
    **{
        adult: [f"{it}.{adult}" for it in (".care", ".key-care", ".key-sleep", ".on-duty")]
        + [f".bars .{adult} i"]
        for adult in ("first", "second")
    },
    "uncovered": [".night .uncovered", ".key-uncovered", ".clash"],
}

# Two colors are alike or distinct by their distance apart, in steps of red, green and blue.
ALIKE, DISTINCT = 12, 60

# The page runs this to report a point in each piece, which is just inside an edge, clear of any
# label or hatching. Pieces that a warning lies over are left out.
PROBE = """
const boxes = selector => [...document.querySelectorAll(selector)].map(it => it.getBoundingClientRect())
const spot = (selector, box) =>
  selector.endsWith(".track") ? [box.right - 4, box.top + 4]
  : selector.includes("key-care") ? [box.left + box.width / 2, box.bottom - 2]
  : [box.left + box.width / 2, Math.round(box.top) + 1]
const is_warned_of = ([x, y]) =>
  boxes(".uncovered, .clash").some(it => it.left <= x && x <= it.right && it.top <= y && y <= it.bottom)
setTimeout(() => fetch("/spots", { method: "POST", body: JSON.stringify(
  Object.entries(%s).flatMap(([ink, selectors]) => selectors.map(selector => [
    ink, selector,
    boxes(selector).map(box => spot(selector, box)).filter(it => ink == "uncovered" || !is_warned_of(it)),
  ]))
) }), 1500)
""" % json.dumps(INKS)


class Site(http.server.SimpleHTTPRequestHandler):
    def do_GET(self):
        if self.path == "/":
            with open(os.path.join(self.directory, "index.html")) as page:
                self.reply("text/html", page.read() + '<script src="/probe.js"></script>')
        elif self.path == "/probe.js":
            self.reply("text/javascript", PROBE)
        else:
            super().do_GET()

    def do_POST(self):
        self.server.spots = json.loads(self.rfile.read(int(self.headers["Content-Length"])))
        self.reply("text/plain", "")

    def reply(self, kind, text):
        self.send_response(200)
        self.send_header("Content-Type", kind)
        self.end_headers()
        self.wfile.write(text.encode())

    def log_message(self, *_):
        pass


def read_png(path):
    """Returns a function from a point to its color, for the 8-bit pictures that Chromium saves."""
    with open(path, "rb") as file:
        data = file.read()
    width, height, _, kind = struct.unpack(">IIBB", data[16:26])
    step = {2: 3, 6: 4}[kind]
    packed, at = b"", 8
    while at < len(data):
        size, name = struct.unpack(">I4s", data[at:at + 8])
        if name == b"IDAT":
            packed += data[at + 8:at + 8 + size]
        at += size + 12

    raw, stride = zlib.decompress(packed), width * step + 1
    rows, above = [], bytes(width * step)
    for y in range(height):
        method, row = raw[y * stride], bytearray(raw[y * stride + 1:(y + 1) * stride])
        for i, up in enumerate(above):
            left, corner = (row[i - step], above[i - step]) if i >= step else (0, 0)
            if method == 4:
                guess = min((left, up, corner), key=lambda it: abs(left + up - corner - it))
            else:
                guess = (0, left, up, (left + up) // 2)[method]
            row[i] = (row[i] + guess) % 256
        rows.append(row)
        above = row
    return lambda x, y: tuple(rows[int(y)][int(x) * step:int(x) * step + 3])


def photograph(server, flags):
    """Returns the color of each piece, with its ink and its selector."""
    chromium = os.environ.get("CHROME") or os.environ.get("CHROME_PATH") or shutil.which("chromium")
    server.spots = None
    with tempfile.TemporaryDirectory(ignore_cleanup_errors=True) as folder:
        picture = os.path.join(folder, "page.png")
        subprocess.run([
            chromium, "--headless", "--no-sandbox", "--hide-scrollbars", "--window-size=1280,1400",
            "--virtual-time-budget=4000", f"--user-data-dir={folder}", f"--screenshot={picture}",
            *flags, f"http://127.0.0.1:{server.server_port}/",
        ], check=True, capture_output=True, timeout=120)
        color_at = read_png(picture)

    for _, selector, spots in server.spots:
        assert spots, f"the example has no {selector}"
    return [(ink, selector, color_at(*it)) for ink, selector, spots in server.spots for it in spots]


def faults_in(pieces):
    colors = {}
    for ink, selector, color in pieces:
        if math.dist(colors.setdefault(ink, color), color) > ALIKE:
            yield f"{selector} is {color}, but {ink} is {colors[ink]}"
    for one, other in itertools.combinations(colors, 2):
        if math.dist(colors[one], colors[other]) < DISTINCT:
            yield f"{one} can't be told from {other}"


site = functools.partial(Site, directory=os.environ["SITE"])
server = http.server.ThreadingHTTPServer(("127.0.0.1", 0), site)
threading.Thread(target=server.serve_forever, daemon=True).start()
faults = [
    f"In {theme}, {fault}."
    for theme, flags in THEMES.items()
    for fault in dict.fromkeys(faults_in(photograph(server, flags)))
]
if faults:
    raise SystemExit("\n".join(faults))
