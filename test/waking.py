#!/usr/bin/env python3
# When the device wakes, the page shows what a fresh load would.
import time
from chromium import MONDAY, SUNDAY, Tab, expect, feeds, household, quarter, run, track

TWO_NIGHTS = household({SUNDAY: feeds(200, 500)})
MORNING, LATE = "2027-03-01T07:30", "2027-03-01T23:35"


def tonight_is_mondays(browser):
    with Tab(browser, TWO_NIGHTS, now=MORNING) as tab:
        before = tab.wakings()
        tab.sleep_until(LATE)
        time.sleep(3)
        expect(tab.texts(".night .name")[-2:], ["Sun 28", "Tonight"])
        expect(tab.texts(f"{track(MONDAY)} .remark"), ["Not recorded"])

        tab.center(track(MONDAY))
        tab.stroke(*[tab.spot(track(MONDAY), clock) for clock in (2300, 100, 2315)])
        expect(tab.wakings(), {**before, MONDAY: [quarter(2300), quarter(2315)]})
        expect([date for date, it in tab.saved()["nights"].items() if it["is_unfinished"]], [MONDAY])
        expect(tab.figures(), ["8h 05m", "4h"])


run(tonight_is_mondays)
