#!/usr/bin/env python3
# A touch that stops a scroll does nothing else.
import time
from chromium import SATURDAY_ALONE, Tab, expect, household, quarter, run, track


def flick_and_stop(tab, start, pixels, pause, stop):
    """Flicks the page in a tenth of a second, and touches it after a pause."""
    at, (x, y) = time.time(), start
    tab.stroke(*[(x, y + pixels * step / 6) for step in range(7)], at=at)
    tab.stroke(*stop, at=at + 0.112 + pause)
    tab.rest()


def a_touch_stops_the_page_and_the_next_one_paints(browser):
    with Tab(browser, household()) as tab:
        # The touch may land between two rows, so it has three tries.
        for _ in range(3):
            tab.scroll_to(700)
            flick_and_stop(tab, (200, 200), 240, 0.1, [(200, 300)])
            expect(tab.wakings(), SATURDAY_ALONE)
            expect(tab.run("document.querySelector('[aria-label=Undo]').ariaDisabled"), "true")

        tab.center(track("2027-02-24"))
        tab.stroke(tab.spot(track("2027-02-24"), 45))
        expect(tab.wakings(), {**SATURDAY_ALONE, "2027-02-24": [quarter(45)]})
        expect(tab.longest_stretches(), ["6h 25m", "6h 30m"])


def no_touch_paints_during_any_glide(browser):
    for top, start, pixels in [(700, (200, 200), 240), (0, (200, 600), -90)]:
        with Tab(browser, household()) as tab:
            for pause in (0.05, 0.2, 0.3):
                tab.scroll_to(top)
                flick_and_stop(tab, start, pixels, pause, [(150, 300), (200, 300), (250, 300)])
                expect(tab.saved(), household(), f"{pause} s after a flick of {pixels} pixels")


def nor_does_one_on_a_page_that_is_zoomed_in(browser):
    """That glides within the window, which doesn't scroll."""
    with Tab(browser, household()) as tab:
        tab.call("Emulation.setPageScaleFactor", pageScaleFactor=3)
        for pixels in (-80, -50, -30):
            flick_and_stop(tab, (100, 200), pixels, 0.1, [(100, 270)])
            expect(tab.saved(), household(), f"after a flick of {pixels} pixels")
        assert tab.run("visualViewport.offsetTop > 0"), "the page didn't glide"


run(
    a_touch_stops_the_page_and_the_next_one_paints,
    no_touch_paints_during_any_glide,
    nor_does_one_on_a_page_that_is_zoomed_in,
)
