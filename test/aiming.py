#!/usr/bin/env python3
# On a page at rest, a finger that lands on a row paints that row, and presses nothing else.
from chromium import SATURDAY_ALONE, SUNDAY, Tab, expect, feeds, household, quarter, run, track

BEGUN = household({SUNDAY: feeds(2300, is_unfinished=True)})
EARLY = "2027-03-01T05:10"


def a_low_tap_leaves_tonight_unfinished(browser):
    for radius, below in [(1, 11), (15, 4)]:
        with Tab(browser, BEGUN, now=EARLY) as tab:
            tab.center(track(SUNDAY))
            tab.stroke(tab.spot(track(SUNDAY), 500, below), radius=radius)
            expect(tab.wakings(), {**SATURDAY_ALONE, SUNDAY: [quarter(2300), quarter(2315), quarter(500)]})
            saved = tab.saved()

        with Tab(browser, saved) as tab:
            expect(tab.figures(), ["7h 10m", "4h"])
            tab.center(track(SUNDAY))
            tab.press(".night button", "That’s the whole night")
            expect(tab.figures(), ["7h 10m", "5h 30m"])


run(a_low_tap_leaves_tonight_unfinished)
