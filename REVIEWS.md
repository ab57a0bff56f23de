# Reviews

## 2027-01-08, of 9443faa

### What I tried

All of it was on the released page, in Chromium.

- 500 random shops against a model of my own: the card's splits, every row of the week and all three habits. They had capitals from 1 to 10,000,000, roundings from 1 to 10,000, ties, empty days, shut banks and trips past midnight. Every figure matched.
- Odd text in the rounding field, the forms, the logbook and the grids' pastes. Double clicks on Remove and Add. Leaving a field or a cell half typed, by mouse and by simulated touch.
- Files that were cut short, older or opened twice, then Undo and Redo. A stored shop that can't be read, full storage and a second tab.
- The card and a 14-day week as real PDFs, from dark mode.
- 58,800 customers in 14 kinds, with 96 departures, which nearly fills the storage. The card, and a change on Week, each took about 2.5 s.

### Bugs, worst first

**1. A double click changes another customer or band, if the cell that's still open moves its row.**

- Input: in the example, on Days, double-click the first customer's time, 07:04, and type `07:40`. Without Enter, double-click the same customer's amount, KSh 1,400. Type `9000`, and press Enter.
- Right: that customer is at 07:40 for KSh 9,000, and nobody else changes. Both of the cells that were aimed at were that customer's, and README.md says that a double click opens a cell and that the cursor stays with a row that moves.
- Seen: the 07:15 customer's KSh 1,300 became KSh 9,000, with no message. The one at 07:40 still has KSh 1,400.
- Shop does the same. Double-click the start 101, type `2000`, double-click that band's withdrawal rate of 8, type `77`, and press Enter. The band from 501 is saved as paying 77 in place of 10, and the band from 2,000 still pays 8. With single taps no cell opened, and no rate changed.

**2. On Week, a press on a row's control is lost if it comes straight after typing the first morning's cash.**

- Input: in the example, in a window 1,300 pixels wide, type `90000` in "Cash on the first morning". Without Enter, click "Bank shut" on March.
- Right: March is ticked, and the habits earn 6,203, 5,815 and 5,604, as they do if Enter is pressed first.
- Seen: the cash is taken, but March isn't ticked, and the habits earn 6,868, 6,664 and 6,124. With `0`, the click opens March's list of the unserved instead. With `20000` it works. A click on a row's Remove is lost in the same way, and so was a tap on Monday's tick at a phone's width. A second press works.

**3. A refused paste of bands is reported as made.**

- Input: in the example, on Shop, click the start 50, and paste two rows from a spreadsheet: `10 1 1` and `501 2 2`, with tabs between the cells.
- Right: it's refused, since another band starts at 501, and nothing says otherwise.
- Seen: nothing is changed, and a toast says why, but the grid says "Changed 6 cells". That stays after the toast has gone.

### For the owner to decide

README.md names each of these gaps, and I saw each one. Unless it says otherwise, the shop has a capital of 10,000, one band that pays 100 for a withdrawal and 60 for a deposit, a trip's fare of 500 and a swap's fare of 50.

- **The nearest round sum is more than she has** (the open question). With one withdrawal of 9,500, 100 on the first morning and a rounding of 1,000, she pays to turn 9,000, opens with 9,100, and still turns the customer away. The week earns −50. Turning all of her 9,900 would earn 50.
- **The card's advice on swapping goes by the slider's stops, but a real close seldom falls on one.** It can be wrong either way.
  - With a capital of 6,000 and withdrawals of 5,050, 2,000 and 50, the card says to open with anything from 2,100 to 6,000. From 5,050 that earns 100, and a swap would earn 150 after its fare.
  - With one withdrawal of 6,050 and that much in cash, the card has her swap, for 50. Staying put earns 100.
  - With a withdrawal of 5,050 and then a deposit of 10,000, opening with 5,050 earns 160. The card has her swap from there to its target, which earns 100 before the fare.
- **The card gives only one range, so she may swap away from a split that's as good as the target.** Let a deposit pay 100 too, and a swap cost 20. One day has a withdrawal of 8,000, and another a deposit of 8,000. Opening with 9,000 earns as much as the target of 1,000, yet the card has her pay to swap.
- **She makes a trip with nothing to turn.** I saw a row that says "Nothing to turn" pay the fare of 30, and lose the day's only customer, who came while she was out.
- **An evening's "6:30" is taken as 06:30,** with no warning.
- **Two tabs that save in the same instant lose a change.** It happened in all of 20 tries, with a script that ticked a row in both at once. One person is unlikely to be that quick.

## 2027-01-09, of 6189d2b

The code hasn't changed since the review above, so I looked elsewhere, and didn't try its bugs again.

### What I tried

All of it was on the released page, in Chromium.

- Plan against a model of my own, in 1,600 states of 200 random shops: the sliders, each day's commission, the unserved, the trip's verdict and breakdown, and the replay's clock. Every figure matched.
- The keyboard on Shop, Days and Week. Dragging the week's rows. Presses across the trip's bars, and scrolling by simulated touch.
- Ticks through sorting and Undo. A cell left open while scrolling or changing screens. Pastes that don't fit, and a whole day copied from the grid into a logbook. Crowds with narrow ranges, and logbooks with odd characters.
- Files with a byte order mark, a newer version or clashing ids. Blocked storage. Going Back to the page, or waking it, after another tab's change.
- Plan and Days with 30 days of 300 customers, 365 of 150, and one of 10,000. Opening Plan took 1, 7 and 2 s, and a move of the slider took at most about half a second.

### Bugs, worst first

**1. Typing the latest time to leave can change the earliest to midnight.**

- Input: in the example, on Shop, reach "Latest time to leave" by Tab, and type `09:30`.
- Right: the hours are 08:00 to 09:30, as they are if the list is opened first. The time that was typed isn't before the earliest.
- Seen: they're saved as 00:00 to 09:30, with no message. With hours of 13:00 to 19:45, typing `16:00` leaves the earliest at 10:00.
- The card can then send her to a bank that's shut. Take a capital of 10,000, one band that pays 100 for a withdrawal, a trip of 45 minutes for 30, and withdrawals of 8,000 at 07:00 and 7,000 at 10:00. After typing `09:30` the card says "Leave at 07:15", and should say 08:00.

**2. Ctrl+Z after a change in a grid keeps that change, and takes back an earlier one.**

- Input: in the example, on Shop, type `80000` as the capital, and press Enter. Double-click the first band's withdrawal rate, type `77` in its place, and press Enter. Press Ctrl+Z, and click "Morning card".
- Right: the capital is still 80,000. The key should undo the rate, or do nothing.
- Seen: the rate is still 77. The capital's field goes back to 100,000, which is saved, and the card is for that capital. There's no message.
- On Days, rename Week 1, remove a ticked customer, press Ctrl+Z, and click Plan. The customer is still gone, and the new name is lost.

**3. A cell's refused text is dropped without a word, if the next press is on another screen or day.**

- Input: in the example, on Shop, double-click the first band's withdrawal rate, and type `12.50` in its place. Without Enter, click "Morning card".
- Right: the page says that the rate wasn't kept, as it does for `12.50` in the capital's field. README.md says that a tap somewhere else keeps the change, so silence reads as success.
- Seen: the card opens, worked out at the old rate of 5. No message shows then, or on going back to Shop. A tap does the same.
- On Days, `9000/=` in a customer's amount is lost in the same way by a click on Plan, on another day or on "Add a similar day".

**4. On a phone, scrolling Plan changes the plan.** This was with simulated touch, and nothing saved is changed.

- Input: in the example, 390 pixels wide, tap "Try the target". Put a finger on the left of the slider's colored bars, and swipe straight up to scroll.
- Right: the page scrolls, and the split stays at 75,000.
- Seen: the page scrolls, and the split jumps to where the finger landed, 9,000. A swipe that starts on the trip's bars switches the trip on.

**5. With short hours, a click on a trip's bar can choose its neighbor.**

- Input: in the example, set the latest time to leave to 10:00. On Plan, 1,300 pixels wide, click the first bar, in its right-hand quarter.
- Right: she leaves at 08:00, which is that bar's time.
- Seen: "closing from 08:15 to 09:00". The outer bars did this with 5, 9, 17 and 64 departures, but not with the example's 37.

### For the owner to decide

I saw each of these. README.md names the first three.

- **The example's rates reach her own card unmarked.** After "enter your own days" and one customer, the card says "About KSh 25 a day", and nothing on it says that the rates are only illustrative.
- **Her own figures are removed as made up, if she entered them over the example's.** I pasted three whole rows over the grid's first three, and "Remove the made-up customers" took those too. After a reload, Undo can't bring them back.
- **A logbook's fourth column can join the amount, if there's a space after the comma.** `09:15, deposit, 500,101` is added as KSh 500,101, and the dialog shows only a count.
- **A crowd's sums can all be the same.** From 10 to 49, all 200 customers wanted 49, though the dialog says that small sums come more often. From 5,000 to 5,200, all wanted 5,000.
- **Two days can be given the same name.** Open a file whose kind has "Day 1" and "Day 3", and add a day. It's called "Day 3" too.
- **A kind's name of 60 characters** makes Plan and Days wider than a phone of 360 pixels. One of 40 fits.
