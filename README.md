# Sharing the Night Shift

A web page for two tired parents. You paint the past two weeks of your baby's waking and feeding, and beneath them your plan: who is on duty, when each of you can be in bed, and which feeds only one of you can give. The page replays the nights under that plan, shows who gets how much sleep and how long it goes unbroken, and suggests a fairer time to hand over.

It has no server, and what you paint stays in your browser. It's written in Stet, whose pages are experimental, and it has only been tried in Chromium.

    stet run --watch    # serves it at http://127.0.0.1:8080
    stet test
    stet prove
    stet release        # writes the site to site/dist

## Using it

1. The first visit shows an example family. Press **Start with our own nights**, and say how long each of you takes to fall asleep again.
2. Pick a brush and drag along a row. Escape abandons a stroke, and Ctrl+Z or ⌘Z undoes one. To enter times without dragging, or to mark a night as slept through, press the row's name.
3. Paint your plan in the same way. There's one for work nights and one for nights off.
4. Choose whether to even out the longest stretch or the total, and take a suggestion. Or slide along the chart to try any other time.

**Save a copy** downloads a file that your partner can open on their own device.

## What was decided

The brief leaves these open.

- A night runs from 7 pm to 9 am by the clock on the wall, and is known by its evening. Naps aren't counted, and nor is the hour that's won or lost when the clocks change.
- The last 14 finished nights are compared. Tonight can be painted, and counts from 9 am. Older nights stay saved, but aren't shown.
- A night is recorded once it has a waking, and the rest of it then counts as the baby asleep. Rubbing out its last waking makes it unrecorded again.
- A feed that only one adult can give goes to them. Any other waking goes to whoever is on duty. If that's nobody, or they're away, it's uncovered, even if the other adult is at home.
- The time to fall asleep again starts at the end of each waking that an adult takes. It isn't added at bedtime, and the adult who's off duty is taken to sleep through the noise.
- The plan in view is replayed against every recorded night, whatever the day of the week.
- The figures are averages, rounded to the minute. The worse-off adult is the one with less by the chosen measure, and a gap of under 10 minutes is called about even.
- Suggestions change only the duty hours. They try one handover at every quarter hour, and two at every half hour. Whoever is at home stands in for someone who's away, which can add a handover.
- An uncovered waking costs nobody any sleep, so a plan with holes looks too good. If nothing is fairer than such a plan, the page offers a way to fill its holes, and says that's what it is.

## The rules, and what's proved

The rules are in site/src/rules, which has no vars or views. These hold for every input:

- **Every waking quarter hour is given to an adult or is uncovered.** It's never given to someone who's away, or who can't give that feed (plan.stet).
- **A suggestion never puts someone on duty while they're away,** and has someone on duty whenever anyone is at home. Taking one changes nothing but the duty hours, and uncovers no waking that was covered (suggestions.stet, rota.stet, household.stet).
- **An unrecorded night changes no figure in the comparison,** and with no recorded nights there's no comparison (comparison.stet).
- **No stroke or other edit makes a night peaceful,** except marking it as slept through (night.stet, household.stet). Undo and opening a copy bring back a whole household as it was.
- **The sleep found for a night is exactly** the minutes in which that adult is in bed, and isn't with the baby or falling asleep again (sleep.stet).
- **A suggestion that's called fairer** leaves both adults at least 10 minutes a night above what the worse-off one gets now, by the chosen measure. Its figures are those of replaying its own hours (suggestions.stet).

These are only tested:

- Adding up and averaging the sleep, which is compared with a model that lives through each night a minute at a time.
- That the search finds a fairer handover when there is one. It's compared with every single handover on generated nights, and tried on examples with two.
- Which dates are in the two weeks, and looking up their nights.
- Everything on the screen: the drawings, figures and words, painting by mouse and finger, undo, saving, two tabs at once, and files.

## The code

site/src/store.stet has the saved household and its history, painting.stet the brushes and the stroke, and findings.stet the comparison. The views are in site/src/views, and their styles in site/styles. saved/ records the layout of what the browser keeps.

The page uses Stet's look, icons, dialogs, toasts, tabs, tooltips, shortcuts, file button, data table and undo. It leaves these parts:

- The data table's grid, since a night is painted by dragging over time, and isn't typed into cells.
- The range slider, since a row can have several spans, and on a phone its thumbs would move five pixels for each quarter hour. A row's editor has two selects instead.
- extra/zoomable, since it takes the drag that paints.
