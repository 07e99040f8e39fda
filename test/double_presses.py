#!/usr/bin/env python3
# A button that's pressed twice acts once, and paints nothing.
import time
from chromium import FRIDAY, LAPTOP, PHONE, SATURDAY, SATURDAY_ALONE, Tab, expect, feeds, household, quarter, run, track


def erasing_a_night(browser):
    with Tab(browser, household(), LAPTOP) as tab:
        tab.edit(SATURDAY)
        tab.press_twice("dialog button", "Erase this night")
        expect((tab.wakings(), tab.longest_stretches()), ({}, []))
        tab.press(".toast button", "Undo that")
        expect(tab.wakings(), SATURDAY_ALONE)


def sleeping_through(browser):
    for size in (LAPTOP, PHONE):
        with Tab(browser, household(), size) as tab:
            tab.edit(FRIDAY)
            tab.press_twice("dialog button", "Slept through")
            expect((tab.wakings(), tab.longest_stretches()), ({**SATURDAY_ALONE, FRIDAY: []}, ["8h 05m", "6h 30m"]))


def saving_the_family(browser):
    with Tab(browser, household()) as tab:
        tab.press(".toolbar button", "Family")
        tab.press_twice("dialog button", "Save")
        expect(tab.wakings(), SATURDAY_ALONE)


def starting_to_paint(browser):
    with Tab(browser, None) as tab:
        tab.press(".banner button")
        tab.press_twice("dialog button", "Start painting")
        expect(tab.wakings(), {})
        tab.stroke(tab.spot(track("2027-02-23"), 400))
        expect(tab.wakings(), {"2027-02-23": [quarter(400)]})


def a_slow_device_counts_from_when_the_dialog_has_closed(browser):
    with Tab(browser, household(), LAPTOP) as tab:
        tab.edit(SATURDAY)
        tab.run("""addEventListener("click", () => {
          for (const end = Date.now() + 700; Date.now() < end;);
        }, { capture: true, once: true })""")
        at, point = time.time(), tab.middle("dialog button", "Erase this night")
        tab.stroke(point, at=at)
        tab.stroke(point, at=at + 0.8)
        expect(tab.wakings(), {})


def a_button_behind_the_dialog_is_not_pressed(browser):
    unfinished = household({f"2027-02-{day}": feeds(2300, is_unfinished=True) for day in range(15, 29)})
    with Tab(browser, unfinished) as tab:
        tab.press(".toolbar button", "Family")
        tab.put_level(f'[data-date="{FRIDAY}"] .aside button', tab.middle("dialog button", "Save"))
        tab.press_twice("dialog button", "Save")
        expect(tab.saved()["nights"], unfinished["nights"])


EDIT = (f'[data-date="{SATURDAY}"] .name', "")

# Whichever button is pressed twice, with the nights behind it, the second press paints nothing.
# Each scene has a household, the presses that lead to it, and the buttons that are then tried.
SCENES = [
    (household(), [EDIT], "dialog button:not(.brushes *, li + li *)"),
    (household(), [(".toolbar button", "Family")], "dialog button"),
    (household(), [(".keeping button", "Erase everything")], "dialog button"),
    (household(), [EDIT, ("dialog button", "Slept through")], ".toast button"),
    ({**household(), "nights": {}}, [EDIT, ("dialog button", "Paint"), ("dialog button", "Done")], ".glance > *"),
    (household({SATURDAY: feeds(2300, is_unfinished=True)}), [], ".nights :is(a, .aside button)"),
]


def awake(tab):
    """The brush is Awake, and the households have only feeds."""
    return {date: it["baby"].count("awake") for date, it in tab.saved()["nights"].items() if "awake" in it["baby"]}


def try_each(browser, size, saved, presses, buttons):
    index, count = 0, 1
    while index < count:
        with Tab(browser, saved, size) as tab:
            for press in presses:
                tab.run(f"{tab.element(*press)}.click()")
            count = tab.run(f"document.querySelectorAll({buttons!r}).length")
            name = tab.run(f"""{{
              const button = document.querySelectorAll({buttons!r})[{index}]
              button.dataset.tried = ""
              button.scrollIntoView({{ block: "nearest" }})
              button.ariaLabel ?? button.textContent
            }}""")
            tab.finish_animating()
            if presses:
                tab.put_level(track(SATURDAY), tab.middle("[data-tried]"))
            else:
                tab.put_level("[data-tried]", (0, 40))

            at, point = time.time(), tab.middle("[data-tried]")
            tab.stroke(point, at=at)
            once = awake(tab)
            tab.stroke(point, at=at + (0.1, 0.45)[index % 2], clicks=2)
            if awake(tab) != once:
                yield name
        index += 1


def every_button_by_finger(browser):
    expect([name for scene in SCENES for name in try_each(browser, (390, 640), *scene)], [])


def every_button_by_mouse(browser):
    expect([name for scene in SCENES for name in try_each(browser, (740, 640), *scene)], [])


run(
    erasing_a_night,
    sleeping_through,
    saving_the_family,
    starting_to_paint,
    a_slow_device_counts_from_when_the_dialog_has_closed,
    a_button_behind_the_dialog_is_not_pressed,
    every_button_by_finger,
    every_button_by_mouse,
)
