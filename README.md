# Sharing the Night Shift

A web page for two tired parents. You paint the past two weeks of your baby's waking and feeding, and beneath them your plan: who is on duty, when each of you can be in bed, and which feeds only one of you can give. The page replays the nights under that plan, shows who gets how much sleep and how long it goes unbroken, and suggests a fairer time to hand over, for one plan or over the whole week.

It has no server, and what you paint stays in your browser. It's written in Stet, whose pages are experimental, and it has only been tried in Chromium.

    stet run --watch    # serves it at http://127.0.0.1:8080
    stet test           # --scripts checks colors and real touches too, with Python and Chromium
    stet prove
    stet release        # writes the site to site/dist

## Using it

1. The first visit shows an example family. Press **Start with our own nights**, and say how long each of you takes to fall asleep again.
2. Pick a brush and drag along a row. Escape abandons a stroke, and Ctrl+Z or ⌘Z undoes one, in a row's editor too. With Shift, it redoes. To enter times without dragging, to mark a night as slept through or unfinished, or to erase it, press the row's name. If you paint tonight as it happens, press **That's the whole night** once it's all there.
3. Paint your plan in the same way. There's one for work nights and one for nights off.
4. Choose whether to even out the longest stretch or the total, and take a suggestion. Or slide along the chart to try any other time.
5. Under **Our week**, say which evenings are nights off, give either of you a night of your own, or swap an evening's shifts. It adds up the week, and offers the duty hours that would even it out.

**Save a copy** downloads a file that your partner can open on their own device. Opening one replaces what's there, and doesn't merge with it.

## What was decided

The brief leaves these open.

- A night runs from 7 pm to 9 am by the clock on the wall, and is known by its evening. Naps aren't counted, and nor is the hour that's won or lost when the clocks change.
- The last 14 nights that have ended are compared, apart from any that are unrecorded or unfinished. Tonight can be painted, but never counts before 9 am. Older nights stay saved, but aren't shown.
- When the page is shown again, as after a device's sleep, it shows at once the nights that a fresh load would. An editor that was left open stays on the night that it names. If a device wakes without telling the page, that takes up to a minute, and the first press on a row that's out of date only brings the page up to date.
- A night is recorded once it has a waking, and the rest of it then counts as the baby asleep. Rubbing out its last waking makes it unrecorded again, and so does **Erase this night**.
- A night that gets its first waking while it's "Tonight" is **unfinished** until someone presses **That's the whole night**, on its row or in its editor. That may be pressed before 9 am. A past night that's painted from blank counts at once, however little is on it. Any night with a waking can be marked **Unfinished** in its editor.
- An unfinished night changes no figure, table, chart or suggestion. Its row shows its wakings and who takes them, but no sleep. The verdict says how many of the 14 are unfinished, apart from the unrecorded ones.
- Marking a night never changes any painting, and more painting never changes the mark. **Slept through** finishes a night, and one that becomes unrecorded loses its mark.
- The mark is saved, travels in a copy, and can be undone. Nights that were saved before there were marks open as finished. A version of the page from before then counts every recorded night and drops the marks when it saves, so reload any tab that still has one.
- A feed that only one adult can give goes to them. Any other waking goes to whoever is on duty. If that's nobody, or they're away, it's uncovered, even if the other adult is at home.
- The time to fall asleep again starts at the end of each waking that an adult takes. It isn't added at bedtime, and the adult who's off duty is taken to sleep through the noise.
- The plan in view is replayed against every compared night, whatever the day of the week.
- The figures are averages, rounded to the minute. The worse-off adult is the one with less by the chosen measure, and a gap of under 10 minutes is called about even.
- Suggestions change only the duty hours. They try one handover at every quarter hour, and two at every half hour. Half hours can miss a better rota, though seldom. That's by under 20 minutes on generated nights, but can be over an hour if only a few nights are recorded. Whoever is at home stands in for someone who's away, which can add a handover.
- A suggestion is fairer by the chosen measure alone, so it may cost the worse-off adult sleep by the other. Its card shows both.
- An uncovered waking costs nobody any sleep, so a plan with holes looks too good. If nothing is fairer than such a plan, the page offers a way to fill its holes, and says that's what it is. Taking it often lowers the worse-off adult's figure.
- A hand-edited copy isn't refused for blank, equal or very long names. Nor is one with a settling time that the form doesn't list, which is used, but leaves the form's field blank.
- Saved text that can't be read isn't offered as a download. The page shows the example and says so. At the next save, that text moves to the browser's key "household.unread", where the page can erase it but can't recover it.
- Starting afresh and opening a copy ask first, unless there's only the example as a first visit shows it. Once the example has been saved, by an edit or by erasing, its nights keep their dates and grow old like any others.
- **Erase everything** removes all that the browser has saved of the family. Undo can usually still bring it back, until that tab is closed or reloaded.
- A stroke belongs to the finger or the mouse that began it, and any other is ignored.
- On a page at rest, a touch that lands on a row, right up to its edges, paints that row and presses nothing else. One that lands beside it paints nothing.
- A row takes no paint for **half a second** after the page has moved under the pointer, so neither stopping a scroll nor pressing a button twice paints. It has moved if it has scrolled, or if a button that was pressed within 100 pixels has gone from there, as a dialog's does. A mouse needn't wait after a scroll, and nothing waits after a button that stays put, such as a brush. If a double press's second half lands on another button, Stet drops it, for the same half second.
- No button drops the keyboard's focus. One that has nothing left to do is dimmed but keeps it, and one that goes away passes it to something close by. The floating Undo stays after it has taken back the only night.

### Our week

- Each of the seven evenings is a work night or a night off, and follows that plan. At first, Friday and Saturday are off and every evening is **As planned**. That goes for the example too, and for whatever was saved before there were evenings. A version of the page from before then drops the evenings when it saves, so reload any tab that still has one.
- Nights off follow the work plan until they have their own. They get one when they're first viewed, or when a card is taken.
- On an adult's night, they're on duty whenever they're at home, and the other stands in while they're away, if the other is at home.
- On a **Swapped** evening, each adult takes the duty hours that its plan gives the other, as that plan is now. Hours for which the plan has nobody stay nobody's. The cards and each suggestion's week count the new hours as traded, and the page never suggests which evenings to swap.
- No turn puts someone on duty while they're away, or uncovers a waking that its plan covered, and that outranks the trade. So hours that would pass to someone who's away stay with the adult who had them, or are nobody's if both are away.
- On any turn, beds and feeds are still the plan's. A turn changes neither plan and no other evening, and stays when the evening's kind or its plan changes.
- Every evening is replayed against every compared night, whatever that night's weekday. The one that's under way is marked "Tonight". From 9 am to 7 pm, the coming one is marked "Next".
- The evenings are saved, travel in a copy, can be undone, and can be set before there's a night to compare.
- Turns that were saved before there were swaps open as they were. A version of the page from before then can't read a household that has a swapped evening: it refuses such a copy, and shows the example in place of such a save. An edit there would replace the family's nights, as for any saved text that can't be read, so reload any tab that still has one.
- The week's figures are an average night of all seven evenings over all the compared nights. That's rounded once, halves up, so it may be a minute from the average of the evenings' rounded figures. Uncovered time is for a whole average week.
- The week's headline is repeated under the verdict. It says that nobody is on duty only if that's so on all seven evenings. The verdict's own figures, the baby's rows, the chart and the table are about the plan in view, and ignore turns.
- **A fairer week** has at most one card for each plan. It has the hours, of those that suggestions try, that leave the week's worse-off adult with the most, and must leave both at least 10 minutes a night above what that adult gets now. Ties are broken as for suggestions, but on the week's figures, and a second handover has to give the worse-off adult more than every single one. No card is offered just to fill holes.
- The fairer card comes first. If the week's figures can't decide, that's the one for work nights.
- Taking a card brings its plan into view and changes only that plan's duty hours, in one step of undo. Nights off that had no plan keep the hours that they were following.
- Each suggestion, and the chart's handover, shows the week after it, and warns "Less fair over the week" if the lower figure would fall by 10 minutes or more. Unlike a card, it also changes nights off that are still following the work plan, and its week counts that.

## The rules, and what's proved

The rules are in site/src/rules, which has no vars or views. These are proved for every input, within the limits under "Where the proofs stop".

**Who goes to the baby** (plan.stet)

- Every waking quarter hour is given to an adult or is uncovered. It's never given to someone who's away, or who can't give that feed.
- A feed that only one adult can give goes to them, and any other waking to whoever is on duty. It's uncovered only if that's nobody, or they're away.

**Which nights count** (calendar.stet, household.stet, night.stet, comparison.stet)

- Of the last 14 nights that have ended, those that are recorded and finished are compared, just as they were painted. If there are none, there's no comparison.
- An unrecorded or unfinished night changes nothing in the comparison, the chart, the suggestions or the week. Leaving it out of the table and its own row's figures is only tested.
- Tonight's first waking makes it unfinished. A past night that's painted from blank counts at once, even with a single quarter hour on it.
- Any night with a waking can be marked unfinished. **That's the whole night** and **Slept through** always finish it, and nothing else does while it stays recorded. But rubbing out its last waking makes it blank, so a past night that's then painted again counts.
- Only **Slept through** makes a night count as having no wakings.

**The figures** (sleep.stet, comparison.stet)

- An adult sleeps for exactly the minutes in which they're in bed, and aren't with the baby or falling asleep again. A night's total is the number of those minutes, and its longest stretch is the longest unbroken run of them.
- Each compared figure is the average over the compared nights, to the nearest minute. The uncovered time adds up those nights' waking quarter hours that go to neither adult. An uncovered waking costs nobody any sleep, here or in the rules below.

**Suggestions** (suggestions.stet, rota.stet, household.stet)

- A suggestion never puts someone on duty while they're away, and has someone on duty whenever anyone is at home. The same goes for every handover on the chart.
- One that's called fairer leaves both adults at least 10 minutes a night above what the worse-off one gets now, on the same nights and by the chosen measure.
- If one handover at any quarter hour, or two on half hours, would win those 10 minutes, the best of them is offered. That says nothing about other hours, such as three shifts each.
- A suggestion covers as many of the compared nights' wakings as any duty hours could. If other hours would cover more than the plan does, there's always a suggestion.
- Taking a suggestion gives the hours and the figures that were worked out for it. It changes only the duty hours of the plan in view, and uncovers no waking that was covered.

**The week** (week.stet, fairer_week.stet, household.stet)

- Each of the week's figures is the average of all seven evenings over the compared nights, rounded once, halves up. Its uncovered time is the seven evenings' added up, for an average week.
- Nights off follow the work plan until they're first viewed or a card is taken. Until then, any change to the work plan changes them too, even one that the rules here say changes nothing else.
- Switching the plan in view never changes the week.
- An evening that's **As planned** has its plan's duty hours, even where those count on someone who's away.
- On an adult's night, they're on duty exactly when they're at home, and the other stands in if they can.
- On a swapped evening, each quarter hour that its plan gives one adult goes to the other. If the other is away, it stays with the adult who had it, or is nobody's if both are away. Nobody's hours stay nobody's.
- An adult's night, a swap and a card all keep the plan's beds and feeds. None of them puts someone on duty while they're away, or uncovers a waking that the plan covered.
- A card leaves both adults' weeks at least 10 minutes a night above what the worse-off one gets now, by the chosen measure.
- Cards try the same hours as suggestions. A plan has a card if any of those would win the 10 minutes, and the card has the ones that give the worse-off adult the most. It only has two handovers if that beats every way of having one. The fairer of two cards comes first.
- Taking a card, a suggestion or the chart's handover gives the week that was worked out for it.
- Taking a card brings its plan into view, and changes only that plan's duty hours. The other kind of night keeps the hours that it had.

**Edits** (household.stet)

- A stroke fills its own span, and leaves the rest of its row, the other rows and the other nights alone. A night is only changed or lost by an edit to that night.
- Marking a night as unfinished or as whole changes nothing that's painted on it, on any other night or in the plan.
- Switching between work nights and nights off loses neither plan. Apart from taking a card, no edit changes the plan that's out of view.
- Setting an evening's kind or its turn changes nothing else, and no other edit changes them.

**Keeping** (app.stet)

- **Erase everything** only erases after a yes. **Erase this night** and **Slept through** replace a night's painting without asking.
- Starting afresh and opening a copy only go ahead after a yes, unless the page finds that it's showing the untouched example. That includes the example that's shown in place of a save that can't be read. Recognizing the example is only tested, and so are the question's words.

The compiler also checks that the page's code never uses the network, and that it only saves by making an edit, by undo or redo, or by replacing or erasing the whole household.

### Where the proofs stop

- They cover the figures and the edits, but not what's drawn, or which edit a press makes. Cutting a row into blocks for drawing is proved to lose or alter no quarter hour (row.stet).
- They take the page's date and hour on trust, and so which night is tonight. The page reads the clock on each minute, whenever it's shown again, and before each stroke.
- Undo, redo, starting afresh, erasing everything and opening a copy replace the whole household, so the rules about edits don't cover them. A copy is checked as it's read, for its shape and ranges, and is then believed.
- They say that an answer is right, and not that there always is one. Replaying one night is proved never to crash, and the rest isn't. The page crashes on purpose if the device's clock is thousands of years out.

### What's only tested

- **That each waking is shown** with its adult or as uncovered, whether or not its night is finished. Chromium measures every quarter hour of every night for 24 generated households, and a night's editor is read back for 24 more.
- **That the inks can be told apart,** and match their keys. test/colors.py reads them from a photograph of the example, in the page's own colors and under light and dark high-contrast themes. It also checks that every stretch of sleep can be seen in its adult's color, that the chart has a line in each adult's color, and that any one quarter hour of being away can be told from being in bed without a label.
- **That the figures on the screen are the proved ones.** The verdict, the table, each night's line and the suggestions are read back on generated households. Both they and the drawings are compared with a model that lives through each night a minute at a time (model.tests).
- **That the page treats an unfinished night as the rules do.** Generated households are read back with some nights unfinished, and again with those erased. The verdict's counts, saving and copying the mark, and opening nights that were saved without one are tested too.
- **That no button loses the focus.** focus.tests presses the page's buttons by the keyboard, and finds the focus in the window and uncovered. No test sees the ring that's drawn round it.
- **That the week on the screen is the proved one.** Its figures, each evening's and the cards' are read back on generated households and compared with the model, and the week that each suggestion shows is compared with the one that it gives. The marked evening, the warning "Less fair over the week", and saving and copying the evenings are tested too, as is opening turns that were saved before there were swaps.
- **That only a meant press paints.** Scripts in test/ drive Chromium with touches that it aims and flings as it does a finger's. They stop glides, press twice the buttons that can have a night behind them, and touch the corners of each kind of row. stray.tests checks the half second. No real phone has been tried, and nor has a pen.
- **That a page which has slept shows what a fresh load would.** test/resuming.py moves the clock on while the timers stand still.
- **That a form's times can be read in full,** from 320 pixels up. test/forms_fit.py measures every choice, in the fonts of the machine that runs it.
- The order of the suggestions, how ties between them or between a card's hours are broken, and the words that describe them, the verdict and the week.
- Reading the device's clock and time zone, and telling an edit which night is tonight.
- That erasing leaves nothing behind, and that a tab which missed another's save doesn't overwrite it. A browser has no lock, so two saves within a few milliseconds can still lose one. And a Family form saves all its fields, even one that another tab has changed since it was opened.
- The chart, the plan's rows, painting by mouse and by one finger or two, undo, saving, and files.

## The code

site/src/store.stet has the saved household and its history, painting.stet the brushes and the stroke, stray.stet the rule for stray presses, and findings.stet the comparison and the week. Each plan's rotas are tried once, for the suggestions, the chart and the cards alike. A card reads a swapped evening's figures from the trial of the same shift for the other adult, and rules/replayer.stet skips the nights that a rota doesn't change. The views are in site/src/views, and their styles in site/styles. The rules' lemmas are in site/src/rules/proofs. saved/ records the layout of what the browser keeps. test/chromium.py drives the built page for the scripts beside it.

The page uses Stet's look, icons, dialogs, toasts, tabs, tooltips, shortcuts, file button, data table and undo. It leaves these parts:

- The data table's grid, since a night is painted by dragging over time, and isn't typed into cells.
- The data table's cards, for the evenings on a phone, since they give each of the six cells a line of its own. week.css lays out the same table's rows in two columns instead.
- The range slider, since a row can have several spans, and on a phone its thumbs would move five pixels for each quarter hour. A row's editor has two selects instead.
- extra/zoomable, since it takes the drag that paints.
