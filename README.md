# Sharing the Night Shift

This is a web page for two tired parents. You paint the past two weeks of your baby's waking and feeding. Beneath them you paint your plan: who is on duty, when each of you can be in bed, and which feeds only one of you can give. The page replays the nights under that plan, shows how much each of you sleeps and how long it goes unbroken, and suggests a fairer time to hand over.

It has no server, so what you paint stays in your browser.

## Running it

The page is written in Stet. Run these from the project's top folder.

    stet run --watch       # serves the page at http://127.0.0.1:8080
    stet test              # runs the tests, some of them in Chromium
    stet test --scripts    # also runs the Python scripts in test/
    stet prove             # proves the claims
    stet release           # writes the site to site/dist

## A worked example

1. The first visit shows an example family. Press **Start with our own nights**. Name the baby Kit and the parents Ana and Bo. Say that Ana falls asleep again in 20 minutes and Bo in 10, and press **Start painting**. The nights are blank, nobody is on duty, and both parents are in bed from 10 pm to 7 am.
2. Find last night, which is the lowest row with a date, and press that date to open its editor. Choose **Feeding**, set the times from 11 pm until 11:30 pm, and press **Paint**. Do the same for 2 to 2:30 am and 5 to 5:30 am, and press **Done**.
3. Under **Your plan**, press **On duty**. Paint **Ana** from 7 pm until 9 am, and press **Done**. The verdict is "Ana gets 6h 50m less unbroken sleep than Bo".
4. Under **A fairer handover**, the first suggestion is "Bo until 2:30 am, then Ana". Press its **Use this**. The verdict becomes "Bo gets 2h 40m less unbroken sleep than Ana", and nothing fairer is found.

| | Ana's longest stretch | Bo's longest stretch | Ana's total | Bo's total |
|-|-|-|-|-|
| After step 3 | 2h 10m | 9h | 6h 30m | 9h |
| After step 4 | 7h | 4h 20m | 8h 10m | 7h 40m |

It's quicker to pick a brush and drag along a row. Escape abandons a stroke. Ctrl+Z or ⌘Z undoes a change, in a row's editor too, and with Shift it redoes one.

You can even out the longest stretch or the total, and slide along the chart to try any other handover. Work nights and nights off each have a plan, and **Our week** adds them up. **Save a copy** downloads a file that your partner can open on their own device.

## The rules: what is proved, and what is only tested

A proved rule holds for every input, within the bounds under "Where the proofs stop". A tested rule has been tried on examples. Each part begins with any choices that SPEC.md left open.

### Which nights count

A night runs from 7 pm to 9 am by the clock on the wall, and is known by its evening. It's recorded once it has a waking, and the rest of it then counts as the baby asleep.

These rules are proved:

- Of the last 14 nights that have ended, those that are recorded and finished are compared, just as they were painted. Tonight never counts before 9 am. With no such nights, there's no comparison.
- An unrecorded or unfinished night changes nothing in the comparison, the chart, the suggestions or the week.
- Tonight's first waking makes it **unfinished**. A past night that's painted from blank counts at once, however little is on it.
- Any night with a waking can be marked **Unfinished**. **That's the whole night** and **Slept through** always finish a night, and nothing else does while it stays recorded.
- Only **Slept through** makes a night count as having no wakings. Rubbing out a night's last waking makes it unrecorded and drops its mark, and so does **Erase this night**.

These are only tested:

- An unfinished night's row shows its wakings and who takes them, but no sleep, and the table leaves it out. The verdict counts the unfinished nights apart from the unrecorded ones.
- Tonight can be finished before 9 am, but can't be marked as slept through.
- Older nights stay saved, but aren't shown.

### Who wakes, and who sleeps

The plan in view is replayed against every compared night, whatever its weekday. The time to fall asleep again starts at the end of each waking that an adult takes. It isn't added at bedtime, and the other adult sleeps through the noise.

These rules are proved:

- Every waking quarter hour is given to an adult or is uncovered. A feed that only one adult can give goes to them, and any other waking goes to whoever is on duty. If that's nobody, or they're away, it's uncovered, even if the other adult is at home.
- An adult sleeps for exactly the minutes in which they're in bed, and aren't with the baby or falling asleep again. Their total is the number of those minutes, and their longest stretch is the longest unbroken run of them.
- Each figure is the average over the compared nights, to the nearest minute. The uncovered time is added up over those nights, and costs nobody any sleep.

These are only tested:

- The verdict names the worse-off adult, who has less by the chosen measure. It calls a gap of under 10 minutes about even.
- Every waking is drawn with its adult or as uncovered.
- The figures on the screen are the proved ones. They're read back on generated households, and compared with a model that lives through each night a minute at a time.

### Suggestions

The page tries one handover at every quarter hour, and two at every half hour. Whoever is at home stands in for someone who's away, which can add a handover. Fairness goes by the chosen measure alone, so a suggestion may cost the worse-off adult sleep by the other, and it shows both.

These rules are proved:

- A suggestion never puts someone on duty while they're away, and has someone on duty whenever anyone is at home. The same goes for every handover on the chart.
- One that's called fairer leaves both adults at least 10 minutes a night above what the worse-off one gets now. If any hours that are tried would do that, the best of them are offered.
- A suggestion covers as many wakings as any duty hours could. If other hours would cover more than the plan does, there's always a suggestion.
- Taking one gives the hours and the figures that were worked out for it. It changes only the duty hours of the plan in view, and uncovers no waking that was covered.

These are only tested:

- If nothing is fairer than a plan with holes, the suggestion says that it's a way to fill them. Such a plan looks too good, so filling them often lowers the worse-off adult's figure.
- The suggestions come in order, and ties are broken, as rules/suggestions.stet and rules/ranking.stet say.

### The week

Each evening is a work night or a night off, and has a turn: **As planned**, one adult's night, or **Swapped**. At first, Friday and Saturday are off and every evening is as planned. The page never suggests turns. **A fairer week** offers cards, each with new duty hours for one plan.

These rules are proved:

- Each of the week's figures is the average of all seven evenings over all the compared nights. It's rounded once, halves up, so it may be a minute from the average of the evenings' rounded figures. Uncovered time is for a whole average week.
- Nights off follow the work plan until they're first viewed or a card is taken. Until then, any change to the work plan changes them too, even one that the rules here say changes nothing else.
- An evening that's as planned has its plan's duty hours, even where those count on someone who's away.
- On an adult's night, they're on duty exactly when they're at home, and the other stands in if they can.
- On a swapped evening, each quarter hour that its plan now gives one adult goes to the other. If the other is away, it stays with the adult who had it, or is nobody's if both are away. Nobody's hours stay nobody's.
- An adult's night, a swap and a card all keep the plan's beds and feeds. None of them puts someone on duty while they're away, or uncovers a waking that the plan covered.
- A card leaves both adults' weeks at least 10 minutes a night above what the worse-off one gets now, so none is offered just to fill holes.
- A plan has one card if any hours that suggestions try would do that, and none of those gives the worse-off adult more than the card does. It only has two handovers if that beats every way of having one. The fairer of two cards comes first.
- Taking a card brings its plan into view, and changes only that plan's duty hours. The other kind of night keeps the hours that it had.
- Taking a card, a suggestion or the chart's handover gives the week that was worked out for it, swapped evenings included.

These are only tested:

- A card's ties are broken as a suggestion's are, but on the week's figures. Of two equal cards, the one for work nights comes first.
- Each suggestion, and the chart's handover, shows the week after it. It warns "Less fair over the week" if the lower figure would fall by 10 minutes or more.
- The week's headline is repeated under the verdict, and says that nobody is on duty only if that's so on all seven evenings. The verdict's own figures, the baby's rows, the chart and the table ignore turns.
- The evenings can be set before there's a night to compare. The one that's under way is marked "Tonight", and from 9 am to 7 pm the coming one is marked "Next".

### Editing

These rules are proved:

- A stroke fills its own span, and leaves the rest of its row and every other row alone. A night is only changed or lost by an edit to that night.
- Marking a night as unfinished or as whole changes nothing that's painted.
- Switching the plan in view loses neither plan, and never changes the week. Apart from taking a card, no edit changes the plan that's out of view.
- Setting an evening's kind or its turn changes nothing else, and no other edit changes them.

These are only tested:

- Each edit is one step of undo.
- A mouse paints only by its left button. A stroke belongs to the finger or the mouse that began it, and any other is ignored.
- On a page at rest, a touch that lands on a row, right up to its edges, paints that row and presses nothing else. One that lands beside it paints nothing.
- A row takes no paint for half a second after the page has moved under the pointer. It has moved if it has scrolled, or if a button that was pressed within 100 pixels has gone, as a dialog's does. A mouse needn't wait after a scroll, and nothing waits after a button that stays put. If a double press's second half lands on another button, Stet drops it.
- A page that's shown again, as when a device resumes, shows at once what a fresh load would. An editor that was left open stays on the night that it names. The first press on a row that's out of date only brings the page up to date.
- No button drops the keyboard's focus. One that has nothing left to do is dimmed but keeps it, and one that goes away passes it to something close by. The floating Undo stays after it has taken back the only night.
- The inks can be told apart and match their keys, in high-contrast themes too. A form's choices can be read in full from 320 pixels up.

### Saving and erasing

Opening a copy replaces the household, and doesn't merge with it. **Erase this night** and **Slept through** replace a night's painting without asking. Once the example has been saved, by an edit or by erasing, its nights keep their dates and grow old like any others.

The compiler checks that the page never uses the network, and only saves by an edit, undo, redo, or replacing or erasing the whole household. These rules are proved:

- **Erase everything** only erases after a yes.
- Starting afresh and opening a copy only go ahead after a yes, unless the page finds that it's showing the untouched example.

These are only tested:

- The untouched example is recognized as such.
- All that you paint, mark or set is saved, and travels in a copy. A save from an older version opens with its nights finished and its turns as they were, or with the first evenings if it had none.
- A tab that missed another's save doesn't overwrite it.
- If a save can't be read, the page says so and shows the example.
- **Erase everything** removes all that the browser has saved of the family. Undo can usually bring it back, until that tab is closed or reloaded.

### Where the proofs stop

- They cover the figures and the edits, but not what's drawn, the page's words, or which edit a press makes. Cutting a row into blocks for drawing is proved to lose or alter no quarter hour.
- They take the device's date and hour on trust, and so which night is tonight.
- The rules about edits don't cover undo, redo or anything else that replaces the whole household. A copy is checked for its shape and ranges as it's read, and is then believed.
- They say that an answer is right, and not that there always is one. Only replaying one night is proved never to crash. The page crashes on purpose if the device's clock is thousands of years out.

## Known limits

There are two known bugs:

- A name in Hebrew or Arabic splits the figure after it. "4h 20m" reads as "4", the name and "h 20m", in a suggestion's week and in the floating figures.
- A Family form that's left open saves all its fields, so it takes back another tab's change to the family.

Some rules could mislead a family, and the owner hasn't decided whether to change them:

- Sleep outside 7 pm to 9 am isn't counted, so someone who works nights seems to get none. A card may then take sleep from their partner. Nor is the hour counted that's won or lost when the clocks change.
- Trying two handovers only on half hours can miss a better rota. That seldom costs 20 minutes, but can cost over an hour if only a few nights are recorded.
- Rubbing out an unfinished night's only waking and painting it again after 9 am makes the night count, though nobody said that it was whole.
- A mere look at **Nights off** can give them their own plan. It also counts as an edit, so it throws away any Redo.
- The week's headline under the verdict doesn't warn of uncovered time. Only **Our week** does.
- If one adult is away for part of a swapped evening, the other can end up with both ends of the night.
- A save that can't be read is replaced, without a question, by the next edit or fresh start. Its text moves to the browser's key "household.unread", where the page can erase it but can't recover it.

There are some smaller limits too:

- Reload any tab that still has an older version of the page. It may drop the unfinished marks and the evenings when it saves. One from before swaps can't read a household that has one, so an edit there would replace the family's nights.
- A browser has no lock on its storage, so two tabs that save within a few milliseconds can lose one change.
- A double press whose second half slips well away, onto another button, may press that button.
- The page reads the clock each minute, so it can be a minute behind if a device resumes without telling it.
- A hand-edited copy isn't refused for blank, equal or very long names. A time to fall asleep that the form doesn't list is used, but leaves the form's field blank.
- Stet's pages are experimental, and this one has only been tried in Chromium, and never on a real phone or with a real pen. No test sees the ring round the focus, and the forms are measured in the test machine's fonts.

## The code

The rules are in site/src/rules, which has no vars or views.

| To change | Start in |
|-|-|
| What's saved, or what an edit does | rules/household.stet, edits.stet and promises.stet |
| Who wakes, and the figures | rules/plan.stet, sleep.stet and comparison.stet |
| The suggestions | rules/search.stet, ranking.stet and suggestions.stet |
| The week and its cards | rules/week.stet and fairer_week.stet |
| What a press on a row does | presses.stet |
| Saving, undo and the questions before replacing | store.stet and replacing.stet |
| Which nights are in view | clock.stet |
| What's drawn | views/, and site/styles |

findings.stet tries each plan's rotas once, and shares them among the suggestions, the chart and the cards. saved/ records the layout of what the browser keeps.

The page tests share steps.tests, and one of them follows the worked example above. The scripts in test/ share chromium.py, and try what a page test can't, such as real touches and colors. The spec functions and rules/model.tests repeat the rules on purpose, so don't merge them with the code that they check.

The page uses Stet's look, icons, dialogs, toasts, tabs, tooltips, shortcuts, file button, data table and undo. It leaves these parts:

- The data table's grid, since a night is painted by dragging over time, and isn't typed into cells.
- The data table's cards, for the evenings on a phone, since they give each of the six cells a line of its own. week.css lays out the same table's rows in two columns instead.
- The range slider, since a row can have several spans, and on a phone its thumbs would move five pixels for each quarter hour. A row's editor has two selects instead.
- extra/zoomable, since it takes the drag that paints.
