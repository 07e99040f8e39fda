#!/usr/bin/env python3
# When a suspended device resumes, the page shows what a fresh load would.
import json, time
from chromium import LAPTOP, MONDAY, PHONE, SATURDAY_ALONE, SUNDAY, Tab, expect, feeds, household, quarter, run, track

TWO_NIGHTS = household({SUNDAY: feeds(200, 500)})
MORNING, LATE = "2027-03-01T07:30", "2027-03-01T23:35"


def tonight_is_mondays(browser):
    with Tab(browser, TWO_NIGHTS, now=MORNING) as tab:
        before = tab.wakings()
        tab.suspend_until(LATE)
        time.sleep(3)
        expect(tab.texts(".night .name")[-2:], ["Sun 28", "Tonight"])
        expect(tab.texts(f"{track(MONDAY)} .remark"), ["Not recorded"])

        tab.center(track(MONDAY))
        tab.stroke(*[tab.spot(track(MONDAY), clock) for clock in (2300, 100, 2315)])
        expect(tab.wakings(), {**before, MONDAY: [quarter(2300), quarter(2315)]})
        expect([date for date, it in tab.saved()["nights"].items() if it["is_unfinished"]], [MONDAY])
        expect(tab.longest_stretches(), ["8h 05m", "4h"])


def shown(tab):
    return tab.run("document.querySelector('main').innerText")


def any_suspension_ends_as_a_fresh_load(browser):
    # They cross 9 am, 7 pm, both and a whole month, and one clock is put back.
    suspensions = [
        (MORNING, "2027-03-01T09:00"),
        ("2027-03-01T18:00", "2027-03-01T19:00"),
        (MORNING, LATE),
        (LATE, "2027-04-02T03:00"),
        (LATE, MORNING),
    ]
    events = ["document.visibilitychange", "window.pageshow", "window.focus"]
    theirs = household({SUNDAY: feeds(100)})

    # The second is the example, and in the third another tab saves while this one is frozen.
    for i, (before, after) in enumerate([(TWO_NIGHTS, TWO_NIGHTS), (None, None), (TWO_NIGHTS, theirs)]):
        for j, (start, end) in enumerate(suspensions):
            with Tab(browser, after, now=end) as tab:
                fresh = shown(tab)
            with Tab(browser, before, now=start) as tab:
                if after != before:
                    tab.run(f"localStorage.household = {json.dumps(json.dumps(after))}")
                event = events[(i + j) % len(events)]
                tab.suspend_until(end, [event])
                tab.draw()
                assert shown(tab) == fresh, f"household {i}, from {start} to {end}, with {event}"


def a_page_that_is_not_told_of_resuming_paints_no_stale_night(browser):
    """Nor does it paint the night that moves under the finger as the page catches up."""
    for size in (LAPTOP, PHONE):
        with Tab(browser, TWO_NIGHTS, size, now=MORNING) as tab:
            tab.center(track(SUNDAY))
            tab.suspend_until(LATE, events=[])
            tab.stroke(tab.spot(track(SUNDAY), 2300))
            expect(tab.saved()["nights"], TWO_NIGHTS["nights"], size)
            expect(tab.texts(".night .name")[-2:], ["Sun 28", "Tonight"], size)


def an_open_editor_stays_on_its_night(browser):
    with Tab(browser, household(), LAPTOP, now=MORNING) as tab:
        tab.press(".night .name", "Tonight")
        tab.suspend_until(LATE)
        tab.draw()
        expect(tab.texts("dialog h2"), ["Night of Sun, Feb 28"])
        expect(tab.texts("dialog :is(.brushes [aria-pressed=true], option:checked)"), ["Awake", "midnight", "12:30 am"])

        # Sunday is now a past night, so it counts at once.
        tab.press("dialog button", "Paint")
        expect(tab.wakings(), {**SATURDAY_ALONE, SUNDAY: [quarter(0), quarter(15)]})
        expect(tab.texts(f"{track(MONDAY)} .remark"), ["Not recorded"])
        expect(tab.longest_stretches(), ["6h 40m", "6h 30m"])


run(
    tonight_is_mondays,
    any_suspension_ends_as_a_fresh_load,
    a_page_that_is_not_told_of_resuming_paints_no_stale_night,
    an_open_editor_stays_on_its_night,
)
