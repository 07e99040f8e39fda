#!/usr/bin/env python3
# A touch that stops a scroll does nothing else.
import time
from chromium import SATURDAY_ALONE, Tab, expect, household, quarter, run, track


def flick_and_stop(tab, start, pixels, pause, stop):
    """Flicks the page in a tenth of a second, and touches it after a pause."""
    at, (x, y) = time.time(), start
    tab.stroke(*[(x, y + pixels * step / 6) for step in range(7)], at=at)
    tab.stroke(*stop, at=at + 0.112 + pause)
    tab.rest()


def a_touch_stops_the_page_and_the_next_one_paints(browser):
    with Tab(browser, household()) as tab:
        # The touch may land between two rows, so it has three tries.
        for _ in range(3):
            tab.scroll_to(700)
            flick_and_stop(tab, (200, 200), 240, 0.1, [(200, 300)])
            expect(tab.wakings(), SATURDAY_ALONE)
            expect(tab.run("document.querySelector('[aria-label=Undo]').ariaDisabled"), "true")

        tab.center(track("2027-02-24"))
        tab.stroke(tab.spot(track("2027-02-24"), 45))
        expect(tab.wakings(), {**SATURDAY_ALONE, "2027-02-24": [quarter(45)]})
        expect(tab.figures(), ["6h 25m", "6h 30m"])


run(a_touch_stops_the_page_and_the_next_one_paints)
