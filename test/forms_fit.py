#!/usr/bin/env python3
# Every form fits the window, and cuts off none of its selects' choices. A page test can't see text
# that a select cuts.
from chromium import FRIDAY, Tab, expect, household, run

# The choices that are wider than the room in their select.
CUT_OFF = """[...document.querySelectorAll("dialog select")].flatMap(select => {
  const style = getComputedStyle(select), pen = new OffscreenCanvas(1, 1).getContext("2d")
  pen.font = `${style.fontWeight} ${style.fontSize} ${style.fontFamily}`
  const room = select.clientWidth - parseFloat(style.paddingLeft) - parseFloat(style.paddingRight)
  return [...select.%s].map(it => it.text).filter(text => pen.measureText(text).width > room)
})"""


def choose(tab, index, text):
    tab.run(f"""{{
      const select = document.querySelectorAll("dialog select")[{index}]
      select.value = [...select.options].find(it => it.text == "{text}").value
      for (const name of ["input", "change"]) select.dispatchEvent(new Event(name, {{ bubbles: true }}))
    }}""")
    tab.draw()


def the_editors_times_read_in_full(browser):
    for width in (320, 360, 390):
        with Tab(browser, household(), (width, 844)) as tab:
            tab.edit(FRIDAY)
            expect(tab.texts("dialog option:checked"), ["midnight", "12:30 am"])
            expect(tab.run(CUT_OFF % "selectedOptions"), [], width)
            choose(tab, 0, "11:15 pm")
            choose(tab, 1, "11:45 pm")
            expect(tab.texts("dialog option:checked"), ["11:15 pm", "11:45 pm"])
            expect(tab.run(CUT_OFF % "selectedOptions"), [], width)


def every_form_fits_at_every_width(browser):
    faults = []
    for opener in (f'[data-date="{FRIDAY}"] .name', "#duty .name", ".toolbar > :last-child"):
        with Tab(browser, household()) as tab:
            tab.run(f"{tab.element(opener)}.click()")
            for width in [*range(320, 560, 10), 740, 1280]:
                tab.call("Emulation.setDeviceMetricsOverride", width=width, height=844, deviceScaleFactor=1, mobile=True)
                tab.draw()
                if cut := tab.run(CUT_OFF % "options"):
                    faults.append(f"{opener} cuts {cut[0]} at {width}")
                if tab.run("[...document.querySelectorAll('dialog')].some(it => it.scrollWidth > it.clientWidth)"):
                    faults.append(f"{opener} is too wide at {width}")
    expect(faults, [])


run(the_editors_times_read_in_full, every_form_fits_at_every_width)
