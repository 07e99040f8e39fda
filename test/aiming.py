#!/usr/bin/env python3
# On a page at rest, a finger that lands on a row paints that row, and presses nothing else. So does
# a mouse, by its left button.
import itertools
from chromium import LAPTOP, SATURDAY_ALONE, SUNDAY, Tab, expect, feeds, household, quarter, run, track

BEGUN = household({SUNDAY: feeds(2300, is_unfinished=True)})
EARLY = "2027-03-01T05:10"


def a_low_tap_leaves_tonight_unfinished(browser):
    for radius, below in [(1, 11), (15, 4)]:
        with Tab(browser, BEGUN, now=EARLY) as tab:
            tab.center(track(SUNDAY))
            tab.stroke(tab.spot(track(SUNDAY), 500, below), radius=radius)
            expect(tab.wakings(), {**SATURDAY_ALONE, SUNDAY: [quarter(2300), quarter(2315), quarter(500)]})
            saved = tab.saved()

        with Tab(browser, saved) as tab:
            expect(tab.longest_stretches(), ["7h 10m", "4h"])
            tab.center(track(SUNDAY))
            tab.press(".night button", "That’s the whole night")
            expect(tab.longest_stretches(), ["7h 10m", "5h 30m"])


def painted(tab):
    """Each quarter hour of each row that isn't as BEGUN has it."""
    def cells(saved):
        plan = saved["plan"]
        rows = {track(date): it["baby"] for date, it in saved["nights"].items()} | {
            "#duty .track": plan["duty"],
            "#place-first .track": plan["places"]["first"],
            "#place-second .track": plan["places"]["second"],
            "#feeds .track": plan["only_feeder"],
        }
        return {(line, at, value) for line, values in rows.items() for at, value in enumerate(values) if value != "asleep"}

    saved = tab.saved()
    assert saved["nights"][SUNDAY]["is_unfinished"], "tonight was finished"
    return sorted((line, at) for line, at, _ in cells(saved) - cells(BEGUN))


def any_edge_of_any_row_paints_it(browser):
    # Each has the quarter hours that its brush would change, of the first two and the last two.
    ends = [0, 1, 54, 55]
    lines = [(track(date), ends) for date in ("2027-02-14", "2027-02-27", SUNDAY)]
    lines += [("#duty .track", ends[2:]), ("#place-second .track", ends), ("#feeds .track", ends)]
    faults = []
    with Tab(browser, BEGUN, now=EARLY) as tab:
        for line, changed in lines:
            tab.center(line)
            box = tab.box(line)
            sides = [(box["left"] + 1, 0, 1), (box["right"] - 1, 55, -1)]
            for (x, first, way), y, radius in itertools.product(sides, (box["top"] + 1, box["bottom"] - 1), (1, 20)):
                # A drag has to go some way before the browser reports it, and then comes back.
                drag = [(x + way * pixels, y) for pixels in (0, 40, box["width"] / 56)]
                for points, covered in [([(x, y)], {first}), (drag, {first, first + way})]:
                    tab.stroke(*points, radius=radius)
                    if painted(tab) != [(line, at) for at in changed if at in covered] or tab.texts("dialog"):
                        faults.append(f"{line} from ({x:.0f}, {y:.0f}) with radius {radius}")
                    tab.run("document.querySelector('dialog .end')?.click()")
                    tab.run("document.querySelector('[aria-label=Undo]').click()")
    expect(faults, [])


def a_row_paints_right_up_to_what_floats_over_it(browser):
    for cover in (".glance button", ".toast button"):
        with Tab(browser, BEGUN, (390, 640), now=EARLY) as tab:
            if cover == ".toast button":
                tab.edit("2027-02-20")
                tab.press("dialog button", "Slept through")
            x, y = tab.middle(cover)[0], tab.box(cover.split()[0])["top"] - 2
            tab.put_level(track("2027-02-25"), (x, y))
            tab.stroke((x, y), (x - 30, y), radius=20)
            assert "2027-02-25" in tab.wakings(), f"nothing was painted above {cover}"


def a_touch_beside_a_row_paints_nothing(browser):
    with Tab(browser, BEGUN, now=EARLY) as tab:
        tab.center(track(SUNDAY))
        box = tab.box(track(SUNDAY))
        for point in [(box["left"] + 40, box["bottom"] + 6), (box["right"] + 4, box["top"] - 50)]:
            tab.stroke(point, radius=15)
            expect(painted(tab), [], point)


def a_tap_does_not_press_what_it_brings_up(browser):
    """A family's first night brings up the floating figures, and tonight's first waking its button."""
    blank = {**household(), "nights": {}}
    for date, clock, below in [("2027-02-24", 200, 0), ("2027-02-24", 500, 0), (SUNDAY, 500, 14)]:
        with Tab(browser, blank, (390, 500), now=EARLY) as tab:
            tab.put_level(track(date), (0, 465))
            top = tab.run("scrollY")
            tab.stroke(tab.spot(track(date), clock, below), radius=15)
            tab.rest()
            expect((tab.wakings(), tab.run("scrollY")), ({date: [quarter(clock)]}, top))
            expect(tab.saved()["nights"][date]["is_unfinished"], date == SUNDAY)


def a_finger_still_scrolls_from_a_row(browser):
    with Tab(browser, BEGUN, now=EARLY) as tab:
        x, y = tab.spot(track("2027-02-22"), 100)
        tab.stroke(*[(x, y - 30 * step) for step in range(5)])
        tab.rest()
        expect((painted(tab), tab.run("scrollY > 60")), ([], True))


def only_the_left_mouse_button_paints(browser):
    wednesday = "2027-02-24"
    with Tab(browser, household(), LAPTOP) as tab:
        point = tab.spot(track(wednesday), 45)
        for button in ("right", "middle"):
            tab.stroke(point, button=button)
            expect(tab.wakings(), SATURDAY_ALONE, button)

        tab.stroke(point)
        expect(tab.wakings(), {**SATURDAY_ALONE, wednesday: [quarter(45)]})
        expect((tab.texts(f"{track(wednesday)} .awake"), tab.longest_stretches()), ([""], ["6h 25m", "6h 30m"]))


run(
    a_low_tap_leaves_tonight_unfinished,
    any_edge_of_any_row_paints_it,
    a_row_paints_right_up_to_what_floats_over_it,
    a_touch_beside_a_row_paints_nothing,
    a_tap_does_not_press_what_it_brings_up,
    a_finger_still_scrolls_from_a_row,
    only_the_left_mouse_button_paints,
)
