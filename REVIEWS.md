# Reviews

## January 9, 2027, at 78c9e12

This second review looked mostly at fingers on a phone, and at the gaps that README.md names. Six more bugs were seen in the built page, and none is in how the figures are worked out. The code hasn't changed since the review below, so its bugs and questions still stand.

The cases start from the same household and time as that review's, unless they say otherwise. "A phone" is Chromium at 390 × 844, with touches sent by DevTools' `Input.dispatchTouchEvent`, so that the browser's own scrolling and aiming apply. No real phone was tried.

### Bugs, worst first

**1. Touching the screen to stop a scroll paints a waking.** A blank night that's under the finger then counts as recorded and almost peaceful, with no warning.

- Input: on a phone, scroll down 700 pixels. Flick back up, from (200, 200) to (200, 440) in about a tenth of a second. A tenth of a second later, while the page is still gliding, touch (200, 300) to stop it, and lift.
- Right answer: the page stops, and nothing changes. The same touch on a night's date presses nothing. SPEC.md says that unrecorded nights are excluded and never counted as peaceful.
- What the page did: in seven tries of eight, it saved Wed 24 or Thu 25 with a waking from 12:45 to 1 am. The longest stretches went from 7h 10m and 4h to 6h 25m and 6h 30m, so Bo's shortfall of 3h 10m was gone. It also happened 50, 200 and 300 ms after the flick. Undo takes the waking back, if someone notices it.

**2. A tap on the lower part of an unfinished night's row finishes the night, and paints nothing.**

- Input: on a phone at 5:10 am on Monday, tonight is unfinished, with a half-hour feed at 11 pm. Scroll its row clear of the floating figures, and tap it at 5 am, 11 pixels below its middle. The row is 31 pixels high, so that's inside it.
- Right answer: tonight gains a waking at 5 am and stays unfinished, as it does after a tap in the row's middle. README.md says that more painting never changes the mark.
- What the page did: it pressed **That's the whole night**, and lost the waking. After 9 am the half-recorded night counted, and the verdict said that Bo gets 40m less than Ana, and not 3h 10m. That happened at each time that was tried from 2 am on, which is above the button. With a touch of radius 15, 4 pixels below the middle was enough. A drag that began 10 pixels below it painted nothing.

**3. On a phone, a drag that begins at 7 pm paints nothing.**

- Input: with nobody on duty and Ana's brush, put a finger on the duty row 1, 3 or 5 pixels from its left edge, and drag to 1 am. Those are all in the first quarter hour.
- Right answer: Ana is on duty from 7 pm to 1 am, which is what the same drag gives from right to left. It's the natural first stroke of a plan.
- What the page did: nothing. With a touch of radius 14, a drag from 7:15 pm was lost too. A tap at 7 pm on a night opened its editor, and painted nothing.

**4. On most phones, a row's editor cuts off the times that it's about to paint.**

- Input: on a phone, press Fri 26, and choose From 11:15 pm and Until 11:45 pm.
- Right answer: both times can be read, as they can at 430 pixels wide. This form is the page's way to enter exact times on a small screen.
- What the page did: it showed "11:1…" and "11:4…". At 375 pixels both read "11:…", at 360 "11…", and at 320 "1..". The form's first times, midnight and 12:30 am, read "midn…" and "12:3…" at 390. It takes a picture to see it, and the widths may differ with a phone's font.

**5. A family's first tap can undo itself, or send the page down to the verdict.**

- Input: on a phone's first visit, press **Start with our own nights** and **Start painting**. At the top of the page, tap last night, Sun 28, at 5 am.
- Right answer: Sunday has a waking at 5 am, and the page stays where it is.
- What the page did: Sunday stayed unrecorded, with Redo on offer. The same tap had also pressed the floating Undo, which appeared under the finger. A tap at 11 pm or 2 am was kept, but the page jumped 1,526 pixels to the verdict. It happens on whichever row is at the foot of the window: Tue 23 at 390 × 664. A mouse doesn't do it.

**6. Saving the Family form takes back what another tab has changed in the family.**

- Input: press **Family** in one tab, and leave the form open. In a second tab, set Bo's time to fall asleep again to 60 minutes, and save. In the first, change only the baby's name, and save.
- Right answer: the baby has the new name and Bo has 60 minutes, or the page says that they clash. README.md says that a tab which missed another's save doesn't overwrite it.
- What the page did: it put Bo back to 10 minutes, without a word.

### For the owner to decide

README.md names both of these gaps. Each was tried, and could hurt a family.

1. **Should someone who works nights count as getting no sleep at all?** Sleep outside 7 pm to 9 am isn't counted. On work nights, put Bo away all night and Ana on duty. On nights off, put Bo at home and on duty all night. Bo then has "0m" on five evenings, and is called the worse off. The week's only card is "Nights off: Bo until 11 pm, then Ana", which takes away Ana's only two whole nights, and leaves her 2h 10m unbroken on all seven. Nothing on the page says that Bo's sleep by day is left out.
2. **Should two handovers be tried at every quarter hour?** README.md says that half hours miss a better rota seldom, and by under 20 minutes on generated nights. A family that has only a few nights can lose much more. Record just Sat 27, with feeds from 10 to 10:30 pm and 1:45 to 2:30 am, and Sun 28, with half-hour feeds at 10:15 pm, 1:15 am and 2:30 am. The best suggestion leaves the worse-off adult 4h 43m. Painting Ana from 1:45 to 2:30 am, and Bo for the rest, leaves 6h 05m. In a separate model of 900 households with two to five nights of roughly regular feeds, 16 missed by 20 minutes or more.

### What else was tried, and held

- Double presses on each night's date, on **Erase everything** and on a suggestion, with another suggestion taking its place. Enter held down on the buttons that open a dialog.
- A pen, the right and middle buttons, a press outside a row's editor, and Back after a link within the page.
- Ctrl+Z on a Russian keyboard and inside the Family form, and moving the editor's start and end to each end of the night.
- A browser that blocks all storage, where painting and Undo work and the page warns that nothing is saved.
- German, Persian, Arabic, Thai and Japanese browsers, where the dates stay English and right.

## January 9, 2027, at 5bee746

Three bugs were seen in the built page, in Chromium. None is in the figures or in swapped evenings.

The cases start from TICKET.md's household with nothing swapped, at 10 am on Monday, March 1, 2027, unless they say otherwise. Its one night is Saturday the 27th, and Ana's and Bo's longest stretches are 7h 10m and 4h.

### Bugs, worst first

**1. A double click or double tap on a dialog's button paints a waking on the night behind it.** That night then counts as recorded and almost peaceful, with no warning.

| Window | Input | Right answer | What the page did |
|-|-|-|-|
| 1280 × 900 | Open Sat 27's editor, and double-click **Erase this night**. | No nights and no comparison, with "Undo that" on offer. | It saved Saturday with a waking from 7 to 7:15 am, and showed 9h for both adults, "from 1 recorded night". |
| 1280 × 900 | Open Fri 26's editor, and double-click **Slept through**. | Friday is slept through: 8h 05m and 6h 30m. | It saved Friday with a waking from 4 to 4:15 am, and showed 8h 05m and 5h. "Undo that" was gone. |
| 390 × 844, touch | Open Fri 26's editor, and double-tap **Slept through**. | The same. | It also recorded Mon 22, with a waking at 9:30 pm, and showed 8h 22m and 7h 20m. |
| 390 × 844, touch | Press **Family**, and double-tap **Save**. | Nothing changes. | It recorded Tue 23, with a waking at 4:15 am, and showed 8h 05m and 5h 08m. |
| 390 × 844, touch | On a first visit, press **Start with our own nights**, and double-tap **Start painting**. | A blank page. | The new family began with Tue 23 recorded, and 9h each. |

Why it's wrong: nobody recorded those nights or wakings, and SPEC.md says that unrecorded nights are excluded and never counted as peaceful. The page's tests already ask that a double click on **That's the whole night** paints nothing. Which night is hit depends on the window. The presses were 150 ms apart, and the first row did the same at 80 and 300 ms, and with `tab.double_click`. Undo takes the waking back, if someone notices it.

**2. For up to a minute after the device wakes, "Tonight" can be an earlier night, and a stroke on it is saved there.**

- Input: Sunday the 28th is also recorded and finished, with half-hour feeds at 2 am and 5 am. The page is open at 7:30 am on Monday, and the device then sleeps until 11:35 pm. Three seconds after it wakes, paint 11 to 11:30 pm on "Tonight". The sleep was simulated, by moving the page's clock on while its timers stood still, and sending the events of a page that's shown again. No real phone was tried.
- Right answer: the waking is Monday's, which is unfinished. Sunday stays as it was, and the longest stretches are 8h 05m and 4h. That's what a freshly loaded page does. README.md says that a night is known by its evening, and that tonight's first waking makes it unfinished.
- What the page did: it still called Sunday "Tonight", and saved the waking on Sunday. After 59 seconds that row became "Sun 28", and "Tonight" was blank. Sunday counted with a waking that it never had, giving 7h 10m and 4h. That first minute is just when a parent would paint a feed.

**3. A name in Hebrew or Arabic splits the figure that follows it.**

- Input: name the adults דנה and יוסי, or ليلى and عمر.
- Right answer: each name, and then its whole figure, such as "4h 20m".
- What the page did: a suggestion's "Our week" line reads, from left to right, "4", the name, and "h 20m". So the hours are cut off from their unit, and the second adult's hours stand right after the first adult's figure. The floating figures on a phone do the same. The page's text is in the right order, so it takes a picture to see it.

### For the owner to decide

These look deliberate, or README.md names them. Each was tried, and could hurt a family.

1. **Should a save that can't be read be recoverable?** The page shows the example and a warning. Any edit, even a look at the Nights off tab, or **Start painting**, then replaces the save without a question. Its text is kept under "household.unread", but the page can't give it back. A page from before swaps (4549486) did this to a household with one swapped evening, so a rollback or an old tab is enough.
2. **Should a look at Nights off give them their own plan?** Start a family, press Nights off and then Work nights, and paint the duty hours. Friday and Saturday stay "Nobody all night", though without the look they'd have followed. A look also counts as an edit, so after an Undo it throws away the Redo.
3. **Should the week's headline under the verdict warn of uncovered time?** Put Ana on duty all night on work nights, and nobody on nights off. The verdict's panel says that over the week Ana gets 4h 53m less than Bo, and has no warning. The 3h that are uncovered are only told further down, in Our week, and no card offers to cover them.
4. **Should correcting an unfinished night's only waking make it count?** Leave Sunday unfinished with one feed at 11 pm. After 9 am, rub that out and paint it at 11:30. The night is now finished, and Bo's 4h becomes 6h 30m, though nobody said that it was whole.
5. **Is it right that a swap gives no hours to someone who's away?** TICKET.md says that each takes the other's hours, but the ticket before it says that no turn puts someone on duty while they're away, and the page follows that. With Ana away from 4:30 am, a swapped Tuesday is "Bo until 1 am, Ana until 4:30 am, then Bo", so Bo has both ends of the night.

### What else was tried, and held

- 200 generated households, with holes, absences, reserved feeds, unfinished nights and every kind of turn, were read off the page and compared with a separate minute-by-minute model. The verdict, the evenings, the week, its uncovered time, the best suggestion and the cards all agreed. Each of 220 suggestions and 96 cards gave the figures that it showed.
- Opening the same copy twice and undoing it, copies that are cut short, empty or out of range, a full storage, and erasing everything and undoing it.
- A frozen tab, and one that's come back to, while another tab saves. Two saves within a few milliseconds weren't tried.
- The clocks changing, a leap day, the year's end and a zone that's 45 minutes off the hour.
- Scrolling and pinching on a row, double presses on a card, on Rub out and on "Undo that", and Ctrl+Z from a turn's select.
- Long names and names with markup at 320 pixels, and 1,100 saved nights that change every quarter hour, where a stroke took about 0.2 seconds.
