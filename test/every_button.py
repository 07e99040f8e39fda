#!/usr/bin/env python3
# Whichever button is pressed twice, with the nights behind it, the second press paints nothing.
import time
from chromium import SATURDAY, Tab, expect, feeds, household, run, track

EDIT = (f'[data-date="{SATURDAY}"] .name', "")

# Each has a household, the presses that lead to it, and the buttons that are then tried.
SCENES = [
    (household(), [EDIT], "dialog button:not(.brushes *, li + li *)"),
    (household(), [(".toolbar button", "Family")], "dialog button"),
    (household(), [(".keeping button", "Erase everything")], "dialog button"),
    (household(), [EDIT, ("dialog button", "Slept through")], ".toast button"),
    ({**household(), "nights": {}}, [EDIT, ("dialog button", "Paint"), ("dialog button", "Done")], ".glance > *"),
    (household({SATURDAY: feeds(2300, is_unfinished=True)}), [], ".nights :is(a, .aside button)"),
]


def awake(tab):
    """The brush is Awake, and the households have only feeds."""
    return {date: it["baby"].count("awake") for date, it in tab.saved()["nights"].items() if "awake" in it["baby"]}


def try_each(browser, size, saved, presses, buttons):
    index, count = 0, 1
    while index < count:
        with Tab(browser, saved, size) as tab:
            for press in presses:
                tab.run(f"{tab.element(*press)}.click()")
            count = tab.run(f"document.querySelectorAll({buttons!r}).length")
            name = tab.run(f"""{{
              const button = document.querySelectorAll({buttons!r})[{index}]
              button.dataset.tried = ""
              button.scrollIntoView({{ block: "nearest" }})
              button.ariaLabel ?? button.textContent
            }}""")
            tab.run("Promise.allSettled(document.getAnimations().map(it => it.finished))")
            if presses:
                tab.put_level(track(SATURDAY), tab.middle("[data-tried]"))
            else:
                tab.put_level("[data-tried]", (0, 40))

            at, point = time.time(), tab.middle("[data-tried]")
            tab.stroke(point, at=at)
            once = awake(tab)
            tab.stroke(point, at=at + (0.1, 0.45)[index % 2], clicks=2)
            if awake(tab) != once:
                yield name
        index += 1


def by_finger(browser):
    expect([name for scene in SCENES for name in try_each(browser, (390, 640), *scene)], [])


def by_mouse(browser):
    expect([name for scene in SCENES for name in try_each(browser, (740, 640), *scene)], [])


run(by_finger, by_mouse)
