#!/usr/bin/env python3
# Photographs the example family in Chromium, and reads the colors back. A page test can measure
# where a piece is, but not whether it can be seen.
import base64, itertools, json, math, struct, zlib
from chromium import Chromium, Tab

THEMES = {
    "the page's own colors": [],
    "a light high-contrast theme": ["--force-high-contrast"],
    "a dark high-contrast theme": ["--force-high-contrast", "--force-dark-mode"],
}

ADULTS = ("first", "second")

# Each ink, and all that's drawn in it: its pieces, and the key that says what it means.
INKS = {
    "asleep": [".night:not(.unrecorded) .track"],
    "awake": [".waking.awake", ".brushes .awake"],
    "feeding": [".waking.feeding", ".brushes .feeding", ".block.only"],
    **{
        adult: [f"{it}.{adult}" for it in (".care", ".key-care", ".key-sleep", ".on-duty")]
        + [f".bars .{adult} i"]
        for adult in ADULTS
    },
    "uncovered": [".night .uncovered", ".key-uncovered", ".clash"],
}

# Two colors are alike or distinct by their distance apart, in steps of red, green and blue.
ALIKE, DISTINCT = 12, 60

# The page runs this to report where things are. An ink's point in each piece is just inside an
# edge, clear of any label or hatching, and pieces that a warning lies over are left out.
PROBE = """
const adults = %s
const all = selector => [...document.querySelectorAll(selector)]
const boxes = selector => all(selector).map(it => it.getBoundingClientRect().toJSON())
const spot = (selector, box) =>
  selector.endsWith(".track") ? [box.right - 4, box.top + 4]
  : selector.includes("key-care") ? [box.left + box.width / 2, box.bottom - 2]
  : [box.left + box.width / 2, Math.round(box.top) + 1]
const is_warned_of = ([x, y]) =>
  boxes(".uncovered, .clash").some(it => it.left <= x && x <= it.right && it.top <= y && y <= it.bottom)
// The chart is drawn from the nearest whole pixel, wherever it's laid out.
const [chart] = boxes(".chart svg")
const as_drawn = ({ x, y }) => [x + Math.round(chart.x) - chart.x, y + Math.round(chart.y) - chart.y]
;({
  inks: Object.entries(%s).flatMap(([ink, selectors]) => selectors.map(selector => [
    ink, selector,
    boxes(selector).map(box => spot(selector, box)).filter(it => ink == "uncovered" || !is_warned_of(it)),
  ])),
  sleep: all(".night:not(.unrecorded)").flatMap(({ dataset: { date } }) => adults.map(adult => [
    date, adult, boxes(`[data-date="${date}"] .sleep.${adult}`),
  ])),
  lines: adults.map(adult => all(`polyline.${adult}`).flatMap(line =>
    [...line.points].map(point => point.matrixTransform(line.getScreenCTM())).map(as_drawn)
  )),
  needle: boxes(".needle")[0].x,
  away: boxes(".block.away"),
  in_bed: boxes(".block.in-bed"),
  quarter_width: boxes(".plan .track")[0].width / 56,
})
""" % (json.dumps(ADULTS), json.dumps(INKS))


def read_png(data):
    """Returns a function from a point to its color, for the 8-bit pictures that Chromium saves."""
    width, height, _, kind = struct.unpack(">IIBB", data[16:26])
    step = {2: 3, 6: 4}[kind]
    packed, at = b"", 8
    while at < len(data):
        size, name = struct.unpack(">I4s", data[at:at + 8])
        if name == b"IDAT":
            packed += data[at + 8:at + 8 + size]
        at += size + 12

    raw, stride = zlib.decompress(packed), width * step + 1
    rows, above = [], bytes(width * step)
    for y in range(height):
        method, row = raw[y * stride], bytearray(raw[y * stride + 1:(y + 1) * stride])
        for i, up in enumerate(above):
            left, corner = (row[i - step], above[i - step]) if i >= step else (0, 0)
            if method == 4:
                guess = min((left, up, corner), key=lambda it: abs(left + up - corner - it))
            else:
                guess = (0, left, up, (left + up) // 2)[method]
            row[i] = (row[i] + guess) % 256
        rows.append(row)
        above = row
    return lambda x, y: tuple(rows[int(y)][int(x) * step:int(x) * step + 3])


def photograph(flags):
    """Returns what the probe reported, and a function from a point to its color."""
    with Chromium("--hide-scrollbars", *flags) as browser, Tab(browser, None, (1280, 3000)) as tab:
        assert tab.run("matchMedia('(forced-colors: active)').matches") == bool(flags), "the theme isn't in use"
        tab.finish_animating()
        tab.draw()
        return tab.run(PROBE), read_png(base64.b64decode(tab.call("Page.captureScreenshot")["data"]))


def faults_in(spots, color_at):
    colors = {}
    for ink, selector, points in spots["inks"]:
        assert points, f"the example has no {selector}"
        for color in itertools.starmap(color_at, points):
            if math.dist(colors.setdefault(ink, color), color) > ALIKE:
                yield f"{selector} is {color}, but {ink} is {colors[ink]}"
    for one, other in itertools.combinations(colors, 2):
        if math.dist(colors[one], colors[other]) < DISTINCT:
            yield f"{one} can't be told from {other}"

    yield from faults_in_sleep(spots["sleep"], color_at, colors)
    yield from faults_in_chart(spots["lines"], spots["needle"], color_at, colors)
    yield from faults_in_places(spots["away"], spots["in_bed"], spots["quarter_width"], color_at)


def faults_in_sleep(nights, color_at, colors):
    """Each stretch is its adult's color, faded into the track, but not so far as to be lost."""
    assert len(nights) == 12 * len(ADULTS), "the example should have 12 compared nights"
    for date, adult, stretches in nights:
        tints = [
            tuple(under + (over - under) * percent / 100 for under, over in zip(colors["asleep"], colors[adult]))
            for percent in range(101)
        ]
        plain_to_see = [tint for tint in tints if math.dist(tint, colors["asleep"]) >= DISTINCT]

        def is_seen(box):
            # An hour's line may show through one of these two points.
            x, y = box["x"] + box["width"] / 2, box["y"] + box["height"] / 2
            return any(math.dist(color_at(at, y), tint) <= ALIKE for at in (x - 1, x + 1) for tint in plain_to_see)

        if not stretches or not all(map(is_seen, stretches)):
            yield f"the {adult} adult's sleep can't be seen in their color on {date}"


def faults_in_chart(lines, needle, color_at, colors):
    """Each line is read between every two handovers, except by the dots or the other line."""
    middles = [[((x + next_x) / 2, (y + next_y) / 2) for (x, y), (next_x, next_y) in zip(it, it[1:])] for it in lines]
    for adult, own, other in zip(ADULTS, middles, reversed(middles)):
        clear = [it for it, beside in zip(own, other) if math.dist(it, beside) > 8 and abs(it[0] - needle) > 10]
        if len(clear) < 40 or any(math.dist(color_at(*it), colors[adult]) > ALIKE for it in clear):
            yield f"the chart has no line in the {adult} adult's color"


def faults_in_places(away, in_bed, quarter_width, color_at):
    """Any one quarter hour of being away, with no label, is mostly unlike all of being in bed."""
    assert away and in_bed, "the example should have someone away, and someone in bed"

    def quarters_of(box):
        # These rows of pixels are below the rounded corners, and above the label.
        for quarter in range(round(box["width"] / quarter_width)):
            left = box["x"] + quarter * quarter_width
            yield [color_at(left + x, box["y"] + y) for x in range(1, int(quarter_width)) for y in (5, 6, 7)]

    bed_colors = {color for box in in_bed for quarter in quarters_of(box) for color in quarter}
    for quarter in (quarter for box in away for quarter in quarters_of(box)):
        unlike = [it for it in quarter if all(math.dist(it, bed) >= DISTINCT for bed in bed_colors)]
        if len(unlike) < len(quarter) / 2:
            yield "being away can't be told from being in bed"


faults = [
    f"In {theme}, {fault}."
    for theme, flags in THEMES.items()
    for fault in dict.fromkeys(faults_in(*photograph(flags)))
]
if faults:
    raise SystemExit("\n".join(faults))
