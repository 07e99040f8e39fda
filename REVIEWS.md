# Reviews

## January 9, 2027, at 5bee746

Three bugs were seen in the built page, in Chromium. None is in the figures or in swapped evenings.

The cases start from TICKET.md's household with nothing swapped, at 10 am on Monday, March 1, 2027, unless they say otherwise. Its one night is Saturday the 27th, and Ana's and Bo's longest stretches are 7h 10m and 4h.

### Bugs, worst first

**1. A double click or double tap on a dialog's button paints a waking on the night behind it.** That night then counts as recorded and almost peaceful, with no warning.

| Window | Input | Right answer | What the page did |
|-|-|-|-|
| 1280 × 900 | Open Sat 27's editor, and double-click **Erase this night**. | No nights and no comparison, with "Undo that" on offer. | It saved Saturday with a waking from 7 to 7:15 am, and showed 9h for both adults, "from 1 recorded night". |
| 1280 × 900 | Open Fri 26's editor, and double-click **Slept through**. | Friday is slept through: 8h 05m and 6h 30m. | It saved Friday with a waking from 4 to 4:15 am, and showed 8h 05m and 5h. "Undo that" was gone. |
| 390 × 844, touch | Open Fri 26's editor, and double-tap **Slept through**. | The same. | It also recorded Mon 22, with a waking at 9:30 pm, and showed 8h 22m and 7h 20m. |
| 390 × 844, touch | Press **Family**, and double-tap **Save**. | Nothing changes. | It recorded Tue 23, with a waking at 4:15 am, and showed 8h 05m and 5h 08m. |
| 390 × 844, touch | On a first visit, press **Start with our own nights**, and double-tap **Start painting**. | A blank page. | The new family began with Tue 23 recorded, and 9h each. |

Why it's wrong: nobody recorded those nights or wakings, and SPEC.md says that unrecorded nights are excluded and never counted as peaceful. The page's tests already ask that a double click on **That's the whole night** paints nothing. Which night is hit depends on the window. The presses were 150 ms apart, and the first row did the same at 80 and 300 ms, and with `tab.double_click`. Undo takes the waking back, if someone notices it.

**2. For up to a minute after the device wakes, "Tonight" can be an earlier night, and a stroke on it is saved there.**

- Input: Sunday the 28th is also recorded and finished, with half-hour feeds at 2 am and 5 am. The page is open at 7:30 am on Monday, and the device then sleeps until 11:35 pm. Three seconds after it wakes, paint 11 to 11:30 pm on "Tonight". The sleep was simulated, by moving the page's clock on while its timers stood still, and sending the events of a page that's shown again. No real phone was tried.
- Right answer: the waking is Monday's, which is unfinished. Sunday stays as it was, and the longest stretches are 8h 05m and 4h. That's what a freshly loaded page does. README.md says that a night is known by its evening, and that tonight's first waking makes it unfinished.
- What the page did: it still called Sunday "Tonight", and saved the waking on Sunday. After 59 seconds that row became "Sun 28", and "Tonight" was blank. Sunday counted with a waking that it never had, giving 7h 10m and 4h. That first minute is just when a parent would paint a feed.

**3. A name in Hebrew or Arabic splits the figure that follows it.**

- Input: name the adults דנה and יוסי, or ليلى and عمر.
- Right answer: each name, and then its whole figure, such as "4h 20m".
- What the page did: a suggestion's "Our week" line reads, from left to right, "4", the name, and "h 20m". So the hours are cut off from their unit, and the second adult's hours stand right after the first adult's figure. The floating figures on a phone do the same. The page's text is in the right order, so it takes a picture to see it.

### For the owner to decide

These look deliberate, or README.md names them. Each was tried, and could hurt a family.

1. **Should a save that can't be read be recoverable?** The page shows the example and a warning. Any edit, even a look at the Nights off tab, or **Start painting**, then replaces the save without a question. Its text is kept under "household.unread", but the page can't give it back. A page from before swaps (4549486) did this to a household with one swapped evening, so a rollback or an old tab is enough.
2. **Should a look at Nights off give them their own plan?** Start a family, press Nights off and then Work nights, and paint the duty hours. Friday and Saturday stay "Nobody all night", though without the look they'd have followed. A look also counts as an edit, so after an Undo it throws away the Redo.
3. **Should the week's headline under the verdict warn of uncovered time?** Put Ana on duty all night on work nights, and nobody on nights off. The verdict's panel says that over the week Ana gets 4h 53m less than Bo, and has no warning. The 3h that are uncovered are only told further down, in Our week, and no card offers to cover them.
4. **Should correcting an unfinished night's only waking make it count?** Leave Sunday unfinished with one feed at 11 pm. After 9 am, rub that out and paint it at 11:30. The night is now finished, and Bo's 4h becomes 6h 30m, though nobody said that it was whole.
5. **Is it right that a swap gives no hours to someone who's away?** TICKET.md says that each takes the other's hours, but the ticket before it says that no turn puts someone on duty while they're away, and the page follows that. With Ana away from 4:30 am, a swapped Tuesday is "Bo until 1 am, Ana until 4:30 am, then Bo", so Bo has both ends of the night.

### What else was tried, and held

- 200 generated households, with holes, absences, reserved feeds, unfinished nights and every kind of turn, were read off the page and compared with a separate minute-by-minute model. The verdict, the evenings, the week, its uncovered time, the best suggestion and the cards all agreed. Each of 220 suggestions and 96 cards gave the figures that it showed.
- Opening the same copy twice and undoing it, copies that are cut short, empty or out of range, a full storage, and erasing everything and undoing it.
- A frozen tab, and one that's come back to, while another tab saves. Two saves within a few milliseconds weren't tried.
- The clocks changing, a leap day, the year's end and a zone that's 45 minutes off the hour.
- Scrolling and pinching on a row, double presses on a card, on Rub out and on "Undo that", and Ctrl+Z from a turn's select.
- Long names and names with markup at 320 pixels, and 1,100 saved nights that change every quarter hour, where a stroke took about 0.2 seconds.
