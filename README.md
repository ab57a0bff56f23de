# Cash or Phone Balance

A mobile money agent needs banknotes for withdrawals and phone balance for deposits, and each transaction turns one into the other. This page helps her supervisor divide her working capital between the two. It shows who gets turned away, when closing the shop for a refill trip pays, when a morning swap does, and what a real week earns.

It runs in the browser with no server, and keeps the shop in that browser's storage. It's written in Stet, whose pages are experimental. It has been tried only in Chromium.

## Using it

A first visit shows a made-up shop. Its commission rates are only illustrative. While a kind of day has any of the example's customers, Plan, Days, the card and the week say how many, on paper too. "Remove the made-up customers" on Days takes them out of every kind, and so does "enter your own days".

- **Plan.** Pick a kind of day and slide the opening split. The slider is colored by the commission that each split earns. Under it each day is replayed, with a red dot and a row for each customer who wasn't served. Slide along the trip's bars to close the shop at that time.
- **Days.** Enter typical days of each kind: describe a crowd, paste a logbook, or type customers one by one. "Add a similar day" varies one, so that a target doesn't hang on one day's luck.
- **Shop.** Set the capital, the commission bands, the trip's length, fare and hours, and the fare for a morning swap. Save a file for each agent.
- **Morning card.** Print a target for each kind of day, with the closing cash that she can open with. Outside that range she swaps to the target before opening, which loses no customer. The card's other figures are before any swap's fare.
- **Week.** Line up at most 14 days, set the first morning's cash, and tick "Bank shut" on any. Each day starts from the last close and follows its kind's card. Choose a row to see who wasn't served, and move it by its arrows or its handle. The totals compare the card with always swapping and never swapping. It can be printed.

Week's "Round swaps and trips to" takes 1 to 10,000 shillings. The sum that would bring her exactly to the target's split, or to its refill, is rounded to the nearest multiple of that, and a half goes to the larger sum. If that's more than she has, she turns the next multiple down. A sum that would round to nothing either way is turned as it is. The day goes on from what that leaves her, even if it costs a customer. The rules for when she goes, the fares, Plan and the card don't depend on it. Above 1, the week says that it's rounded, on paper too.

In the grids of customers and bands, one tap or a double click opens a cell. Enter, or a press somewhere else, keeps the change, and Escape drops it. A press acts on the cell or control that it was aimed at, even if the change that it keeps moves that away.

However a cell is left, if its text is refused, a message says that it wasn't kept, and what's allowed. It shows for 10 seconds, on whichever screen comes next. A blank name, and a start that another band has, are told of in the same way.

Ctrl+Z is Undo, and Ctrl+Shift+Z or Ctrl+Y is Redo, with Cmd on a Mac. In a text field or an open cell, they change only that text. With a dialog open, they change nothing behind it.

If one end of the trip's hours is set past the other, the other follows it. A time that the keys only pass through doesn't count.

On a touch screen, a tap or a sideways slide moves a slider, and a swipe that scrolls changes nothing.

```sh
stet run --watch    # Serves it at http://127.0.0.1:8080, and needs Node 22.15 or later.
stet test           # Some of the tests need Chromium.
stet prove
stet release        # Writes the site to site/dist.
```

## The rules

### Proved

These are proved of the calculations in site/src/rules, whenever they give an answer. What the page hands to them, and how it shows their answers, is only tested.

**A day**

- Cash plus phone balance equals the working capital to the shilling, before and after every customer, with or without a trip. Commission and fares never touch it.
- While the shop is open, a customer is served in full if the till covers them. Otherwise they're turned away and no money moves.
- Exactly those who arrive during the trip are lost. That's from the minute that she leaves up to, but not including, the minute that she's back.
- Each customer has one turn, in order of arrival, and within a minute in the order that they were entered. Between customers, money moves only on the trip.
- A day's commission is the sum for those who were served, and the commission missed is the sum for the rest. The counts of served, turned away and lost are each exact.
- At any minute, the replay has the till as the last customer left it, or as she brought it back from the trip if that was later.

**What was entered**

- Plans are tried on every day that has customers, with just that day's customers, each at the tariff's rate, and with the shop's capital.
- The tariff gives an amount the rate of the band that it falls in. It keeps every band that it's given, and refuses them only if two start at the same amount.
- A trip can leave at the earliest time and every quarter of an hour after it, up to the latest, always with the length and fare that were entered.
- Adding customers to a day, or correcting some, leaves its other customers as they were. Which day and customer a change is sent to is only tested.
- Each line of a pasted logbook becomes a customer or is reported as unreadable, apart from blank lines and a heading. Any first line with no digit is taken for a heading. Reading a line's time, errand and amount is only tested.

**Made-up customers**

- A correction never changes whether a customer is made up. In a similar day, copies of made-up customers are made up, and copies of her own are her own. A customer who is added to a day is never made up.
- Each kind's count of them is exact.
- Removing them leaves none in any kind, and changes nothing else. Her own customers stay as they were and in order, and emptied days stay.
- A made-up customer is served, and earns commission, just as her own would.

**The advice**

The advice compares only the splits that the slider can rest on, its *stops*, and only those quarter-hour departures. A split or a time in between may earn more than the target, or much less than the stops beside it. So the card's two ranges are proved only at the stops, though she'll usually close between two.

- The slider stops at every multiple of one round sum, and at all cash. That sum is the smallest that needs at most 101 stops, and is one shilling or under a twentieth of the capital. Each stop's color comes from what that stop earns.
- Over the days entered, no plan earns more than the morning target, after the trip's fare. A plan is a stop to open with, and at most one trip, which may bring back any stop. The fare for a morning swap isn't counted in this.
- A target includes a trip only if that earns more than staying open does at every stop.
- The card's commission is the target's daily average, to the nearest shilling, and its count of those served is exact.
- The card's split for "If you can't leave" is a stop that earns the most without a trip. It never earns less than nothing, or more than the target.
- The card's "within 2%" range runs from the target in both directions, for as long as each stop earns within 2% of it. That assumes the target's trip, if it has one.
- The card's "If you closed with" range runs in the same way, for as long as swapping to the target would gain no more than its fare on the average day. A swap pays at the next stop on either side. It isn't proved to pay anywhere else outside the range, and sometimes it doesn't.
- A trip "pays" exactly when it earns more than staying open with the same split, and "loses" exactly when it earns less. The days on which it pays are counted the same way. It would pay at every fare up to the highest that's given, and at none above.
- In a trip's breakdown, what's given up is the average that staying open would have earned in those minutes. The lines add up to the gain. To make them do so, the change once she's back may be off by less than a shilling and a half.

**The week**

- The first day starts from the first morning's cash, and each other from the last close. She opens with exactly that, unless she swaps and pays the swap's fare.
- Cash plus phone balance is the capital at every opening and close, and after every customer.
- With the bank shut, or on a day with no customers, there's no swap, trip or fare. A day with no customers passes the till on unchanged.
- On any other day, following the card, she swaps exactly when her cash is outside its "If you closed with" range. Always swapping, she does so exactly when she isn't at the target. Never swapping, she doesn't.
- On those days she makes the target's trip, if it has one, under all three habits. If nobody comes after it, she closes with what she brought back.
- On every swap and trip, the sum that would bring her to the target or its refill is rounded to the nearest multiple, and a half goes up. If she hasn't that much, she turns the next multiple down. If either way gives nothing, she turns the exact sum. The row's sentence that says what to turn is only tested.
- Rounding never leaves her further from the split that she wanted than she was before, and rounding to 1,000, say, misses it by less than 1,000.
- A trip's sum is worked out from what she has as she leaves. Nothing else moves the till until she's back.
- With the rounding at 1, she swaps to exactly the target, and comes back with exactly its refill. No kind's target depends on the rounding.
- Each row is replayed with its own day's customers, its own kind's target and its own "Bank shut" tick. The week's commission is the sum for those who were served, less every fare, and its count of the unserved is exact.
- Removing a day or kind drops no rows but its own. The rest stay in order, each with the day that it had. Adding a row leaves the others as they were.
- If the capital is set below the first morning's cash, that cash falls to the new capital. Nothing else that was entered changes.

### Checked as the page runs

- The week has at most 14 rows, each row's day exists, and the first morning's cash is no more than the capital. A file or a stored shop that breaks one of these is refused.
- A shop that's read from a file or from storage is refused if a sum or a time is out of range, or its bands are out of order.
- The proofs don't follow the page's state, so what it hands to the rules is checked on every call: a plan's opening and refill divide the same capital, and a row of totals isn't empty.

### Only tested

- All that the page shows, and that it gives the rules the chosen day, kind and plan. Page tests compare its figures, lists and drawings with a small shop that was worked out by hand. On 24 random shops, they also compare the card, the Plan screen and the week with a slow model that tries every plan, and counts out round sums a bundle at a time (site/src/model.tests).
- Which of several equal splits or trips is the target, and the gains that are drawn as the trip's bars.
- Reading times, sums and files, the warning of times before 06:00, removing days, kinds and ticked rows, saving and Undo.
- Moving, ticking and removing the week's rows, and that a row keeps its day through renames, corrections and files.
- That a shop from before there were weeks opens with an empty week, its trip's fare as the swap's, and half its capital, rounded down, on the first morning.
- That older shops open with a rounding of 1, that a blank shop keeps the one that was set, and that Plan and the card show the same whatever it is.
- That an edit in a grid changes just its own cell, that the cursor stays with a row that moves, and that a press reaches what it was aimed at.
- The messages for what wasn't kept, the keys for Undo and Redo, and the keys in the lists of the trip's hours.
- Taps, slides and swipes, on a simulated touch screen and not on a real phone. Cmd wasn't tried on a real Mac.
- Changes from a second tab. The browser has no lock on its storage, so if two tabs save in the same instant, one change may be lost, or go to the shop that the other has just opened. An edit of a band that's still open is dropped, with a message, if another tab gives that band a new start.
- The times and sums of a similar day.
- That all of the example's customers are marked as made up, and stay so through reloads and files. In a shop that was saved before they were marked, all are her own.

## Choices that the brief left open

- One plan serves every day of a kind, since in the morning she knows only what kind of day it is. For a target, each day starts afresh from the opening split, including each day of a school fee week. Only Week carries the till over.
- A customer who is turned away or lost doesn't come back. Serving takes no time, and customers in the same minute are taken in the order that they were entered.
- A trip can bring back any split. Departures are a quarter of an hour apart, and the slider has at most 101 stops, at round sums that are easy to count out. On the example's days, finer ones gained under 1%. With very few customers, a split between two stops can earn twice the target, or make its trip needless.
- Where splits tie, the target is the middle of their longest run. Where trips tie, it's the earliest, and so is the trip that the Plan screen suggests.
- One of the example's customers stays made up however much it's corrected. Any that she types, pastes as a logbook or describes as a crowd are her own. Removing the made-up customers keeps the example's name, capital, rates and trip.
- If the swap's range is a single stop, the card says "If you closed with exactly 6,000 in cash".
- In the week she makes the target's trip even if she already has the refill's split by then. The row says that there's nothing to turn.
- The week's rows and chart are those of following the card. Its notices count all of a kind's made-up customers, since they all go into its card. The printed week leaves out the list of who wasn't served.
- A trip's sum is worked out from what she has as she leaves, after any rounded swap and the morning's customers.
- The example and older saved shops round to 1, which changes nothing.
- A blank shop keeps the swap's fare and the rounding, and has an empty week with half the capital on its first morning.
- A day with no customers is left out of a target. An amount below the first band earns nothing.
- Figures "a day" are averages rounded to the shilling, but plans are compared by their exact totals.
- A trip's breakdown adds up, so the change once she's back can show KSh 1 when nobody comes after the trip.
- A time with no am or pm is on the 24-hour clock, so "2:30" is 02:30. The Days screen warns of customers before 06:00, but an evening's "6:30" passes for the morning's.
- Sums are whole shillings, up to 10,000,000. The two grids, Shop and Week take them with or without commas between groups of three digits, and with or without "KSh " in front.
- In a logbook, an amount with commas needs quotes if it comes straight after a comma, since `09:15,deposit,500,101` may have a fourth column. A "KSh" or "KES" in front counts as part of the amount.
- All of a browser's tabs share one shop. Opening another agent's file in one changes the rest, even behind an open dialog. So each form that adds customers names the shop, kind and day that they'll go to.
- A logbook's text is kept after Escape, until it's added, Cancel is pressed or the page is reloaded.
- Escape drops a cell's allowed text with no message, since that's what it's for. Enter and Tab leave a refused cell open, to be put right, and so does a tap in its own row.
- In a list of the trip's hours, each key's time is saved at once, so the other end may move and then come back. Enter, a pick from the open list or leaving the list ends the run, which is one step for Undo.
- A finger that lands on a slider and lifts without moving is a tap, even if it was only meant to stop the page from coasting.
- The plan that's being tried, and Undo's history, last until the page is reloaded. A change in another tab also clears that history. A removed day, or the removed made-up customers, can be brought back only while it lasts.

## The code

In site/src, rules/ has plain functions and their claims, and state/ has what's saved and what's being tried. plan/, days/, shop/, card/ and week/ are the five screens. grids.stet has what their two grids share, and whole_field.stet and name_field.stet their fields for a number and a name. refusals.stet tells of what wasn't kept, presses.stet keeps a press on a control that moves, and undo_keys.stet hears Ctrl+Z. made_up.stet tells of the example's customers on four of them.

The page uses Stet's look, tabs, dialogs, toasts, tooltips, shortcuts, icons, uploads, undo, sortable list, and data table with its grid. The week's rows are a sortable list and not a data table, since a table's rows can't be dragged. It leaves out the two-thumbed range slider for the trip's hours, where two lists of times are easier to set exactly. The charts are drawn by hand, as this toolchain has no part for them.
