#!/usr/bin/env python3
# A button that's pressed twice acts once, and paints nothing.
import time
from chromium import FRIDAY, LAPTOP, PHONE, SATURDAY, SATURDAY_ALONE, Tab, expect, feeds, household, quarter, run, track


def erasing_a_night(browser):
    with Tab(browser, household(), LAPTOP) as tab:
        tab.edit(SATURDAY)
        tab.press_twice("dialog button", "Erase this night")
        expect((tab.wakings(), tab.figures()), ({}, []))
        tab.press(".toast button", "Undo that")
        expect(tab.wakings(), SATURDAY_ALONE)


def sleeping_through(browser):
    for size in (LAPTOP, PHONE):
        with Tab(browser, household(), size) as tab:
            tab.edit(FRIDAY)
            tab.press_twice("dialog button", "Slept through")
            expect((tab.wakings(), tab.figures()), ({**SATURDAY_ALONE, FRIDAY: []}, ["8h 05m", "6h 30m"]))


def saving_the_family(browser):
    with Tab(browser, household()) as tab:
        tab.press(".toolbar button", "Family")
        tab.press_twice("dialog button", "Save")
        expect(tab.wakings(), SATURDAY_ALONE)


def starting_to_paint(browser):
    with Tab(browser, None) as tab:
        tab.press(".banner button")
        tab.press_twice("dialog button", "Start painting")
        expect(tab.wakings(), {})
        tab.stroke(tab.spot(track("2027-02-23"), 400))
        expect(tab.wakings(), {"2027-02-23": [quarter(400)]})


def a_slow_device_counts_from_when_the_dialog_has_closed(browser):
    with Tab(browser, household(), LAPTOP) as tab:
        tab.edit(SATURDAY)
        tab.run("""addEventListener("click", () => {
          for (const end = Date.now() + 700; Date.now() < end;);
        }, { capture: true, once: true })""")
        at, point = time.time(), tab.middle("dialog button", "Erase this night")
        tab.stroke(point, at=at)
        tab.stroke(point, at=at + 0.8)
        expect(tab.wakings(), {})


def a_button_behind_the_dialog_is_not_pressed(browser):
    unfinished = household({f"2027-02-{day}": feeds(2300, is_unfinished=True) for day in range(15, 29)})
    with Tab(browser, unfinished) as tab:
        tab.press(".toolbar button", "Family")
        tab.put_level(f'[data-date="{FRIDAY}"] .aside button', tab.middle("dialog button", "Save"))
        tab.press_twice("dialog button", "Save")
        expect(tab.saved()["nights"], unfinished["nights"])


run(
    erasing_a_night,
    sleeping_through,
    saving_the_family,
    starting_to_paint,
    a_slow_device_counts_from_when_the_dialog_has_closed,
    a_button_behind_the_dialog_is_not_pressed,
)
