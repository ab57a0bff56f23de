# Reviews

## 2027-01-08, of 9443faa

### What I tried

All of it was on the released page, in Chromium.

- 500 random shops against a model of my own: the card's splits, every row of the week and all three habits. They had capitals from 1 to 10,000,000, roundings from 1 to 10,000, ties, empty days, shut banks and trips past midnight. Every figure matched.
- Odd text in the rounding field, the forms, the logbook and the grids' pastes. Double clicks on Remove and Add. Leaving a field or a cell half typed, by mouse and by simulated touch.
- Files that were cut short, older or opened twice, then Undo and Redo. A stored shop that can't be read, full storage and a second tab.
- The card and a 14-day week as real PDFs, from dark mode.
- 58,800 customers in 14 kinds, with 96 departures, which nearly fills the storage. The card, and a change on Week, each took about 2.5 s.

### Bugs, worst first

**1. A double click changes another customer or band, if the cell that's still open moves its row.**

- Input: in the example, on Days, double-click the first customer's time, 07:04, and type `07:40`. Without Enter, double-click the same customer's amount, KSh 1,400. Type `9000`, and press Enter.
- Right: that customer is at 07:40 for KSh 9,000, and nobody else changes. Both of the cells that were aimed at were that customer's, and README.md says that a double click opens a cell and that the cursor stays with a row that moves.
- Seen: the 07:15 customer's KSh 1,300 became KSh 9,000, with no message. The one at 07:40 still has KSh 1,400.
- Shop does the same. Double-click the start 101, type `2000`, double-click that band's withdrawal rate of 8, type `77`, and press Enter. The band from 501 is saved as paying 77 in place of 10, and the band from 2,000 still pays 8. With single taps no cell opened, and no rate changed.

**2. On Week, a press on a row's control is lost if it comes straight after typing the first morning's cash.**

- Input: in the example, in a window 1,300 pixels wide, type `90000` in "Cash on the first morning". Without Enter, click "Bank shut" on March.
- Right: March is ticked, and the habits earn 6,203, 5,815 and 5,604, as they do if Enter is pressed first.
- Seen: the cash is taken, but March isn't ticked, and the habits earn 6,868, 6,664 and 6,124. With `0`, the click opens March's list of the unserved instead. With `20000` it works. A click on a row's Remove is lost in the same way, and so was a tap on Monday's tick at a phone's width. A second press works.

**3. A refused paste of bands is reported as made.**

- Input: in the example, on Shop, click the start 50, and paste two rows from a spreadsheet: `10 1 1` and `501 2 2`, with tabs between the cells.
- Right: it's refused, since another band starts at 501, and nothing says otherwise.
- Seen: nothing is changed, and a toast says why, but the grid says "Changed 6 cells". That stays after the toast has gone.

### For the owner to decide

README.md names each of these gaps, and I saw each one. Unless it says otherwise, the shop has a capital of 10,000, one band that pays 100 for a withdrawal and 60 for a deposit, a trip's fare of 500 and a swap's fare of 50.

- **The nearest round sum is more than she has** (the open question). With one withdrawal of 9,500, 100 on the first morning and a rounding of 1,000, she pays to turn 9,000, opens with 9,100, and still turns the customer away. The week earns −50. Turning all of her 9,900 would earn 50.
- **The card's advice on swapping goes by the slider's stops, but a real close seldom falls on one.** It can be wrong either way.
  - With a capital of 6,000 and withdrawals of 5,050, 2,000 and 50, the card says to open with anything from 2,100 to 6,000. From 5,050 that earns 100, and a swap would earn 150 after its fare.
  - With one withdrawal of 6,050 and that much in cash, the card has her swap, for 50. Staying put earns 100.
  - With a withdrawal of 5,050 and then a deposit of 10,000, opening with 5,050 earns 160. The card has her swap from there to its target, which earns 100 before the fare.
- **The card gives only one range, so she may swap away from a split that's as good as the target.** Let a deposit pay 100 too, and a swap cost 20. One day has a withdrawal of 8,000, and another a deposit of 8,000. Opening with 9,000 earns as much as the target of 1,000, yet the card has her pay to swap.
- **She makes a trip with nothing to turn.** I saw a row that says "Nothing to turn" pay the fare of 30, and lose the day's only customer, who came while she was out.
- **An evening's "6:30" is taken as 06:30,** with no warning.
- **Two tabs that save in the same instant lose a change.** It happened in all of 20 tries, with a script that ticked a row in both at once. One person is unlikely to be that quick.
