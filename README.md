# Cash or Phone Balance

A mobile money agent needs banknotes for withdrawals and phone balance for deposits, and each transaction turns one into the other. This page helps her supervisor divide her working capital between the two. The supervisor enters some typical days, and the page prints a card that tells the agent what to open with on each kind of day.

It runs in the browser with no server. It's written in Stet, whose pages are experimental, and it has been tried only in Chromium.

## Starting it

You need Stet, and Node 22.15 or later. Run this in the project's folder, and open http://127.0.0.1:8080.

```sh
stet run --watch
```

## From a logbook to a morning card

A first visit shows a made-up shop, which this guide calls the example. These steps put a small shop of your own in its place.

1. On **Shop**, press "Start a blank shop". Enter 10,000 as the working capital, and 10 as the fare for a morning swap. Leave the rest as it is. For a real agent, you would also enter her network's commission rates and what a refill trip takes.
2. On **Days**, press "Paste a logbook", paste these lines, and press "Add 4 customers".

   ```
   08:30 withdrawal 6,000
   09:15 deposit 2,000
   11:40 withdrawal 3,000
   15:00 deposit 7,000
   ```

3. Go to **Plan**, which replays the day. Opening with 5,000 in cash earns KSh 31, and turns away the customers at 08:30 and 15:00. The slider is colored by what each split earns. Move it, or press "Try the target", which earns KSh 81.
4. Go to **Morning card**, and press "Print". Under Market day, the card says:

   > About KSh 81 a day. Serves 4 of 4 customers over 1 day.
   >
   > **Cash 8,500. Phone 1,500.**
   >
   > - If you closed with 7,000 to 10,000 in cash, open with that. Otherwise swap to the target first.
   > - Stay open all day. A refill trip doesn't pay.
   > - Opening cash from 7,000 to 10,000, in steps of 100, earns within 2% of the target.

A target shouldn't hang on one day's luck, so enter several days of each kind. On Days you can also describe a crowd, type customers one by one, or press "Add a similar day" to vary one. On Plan, slide along the trip's bars to try closing the shop at that time. On **Week**, line up some days to see what they earn when each starts from the last one's close. On Shop, save a file for each agent.

## What's proved and what's only tested

The main calculations are proved, whenever they give an answer. Those are the replay of a day, the search for the target, the verdict on a trip, and the week.

What the page hands to them, and all that it shows, is only tested. The tests compare its figures, lists and drawings with a small shop that was worked out by hand. On 24 random shops, they also compare Plan, the card and the week with a slow model that tries every plan (site/src/model.tests). The proofs don't follow the page's state, so two things are checked on every call instead: a plan's opening and refill divide the same capital, and a row of totals isn't empty.

The rest of this section gives every rule, by subject. Only those under "Proved" are proved.

### A day

A *split* divides the capital between cash and phone balance, and the *till* is the split that she has at the moment. On a *trip* she closes the shop, pays a fare, and comes back with a new split, the *refill*. Serving takes no time, and a customer who isn't served doesn't come back.

Proved:

- Cash plus phone balance equals the capital to the shilling, before and after every customer, with or without a trip. Commission and fares never touch it.
- Each customer has one turn, in order of arrival, and within a minute in the order that they were entered. Between customers, money moves only on the trip.
- While the shop is open, a customer is served in full if the till covers them. Otherwise they're turned away and no money moves.
- Exactly those who arrive during the trip are lost. That's from the minute that she leaves up to, but not including, the minute that she's back.
- An amount earns the rate of the band that it falls in, and nothing if it's below the first. The tariff keeps every band that it's given, and refuses them only if two start at the same amount.
- A day's commission is the sum for those who were served, and the commission missed is the sum for the rest. The counts of served, turned away and lost are each exact.
- At any minute, the replay has the till as the last customer left it, or as she brought it back from the trip if that was later.

Only tested: Plan has a red dot and a row for each customer who wasn't served.

### The target and the card

A *plan* is a split to open with, and at most one trip. Its splits are among the slider's *stops*. One plan serves every day of a kind, since in the morning she knows only what kind of day it is. Each day starts afresh from the opening split, even in a school fee week. A *swap* takes her to the target before opening, which has a fare but loses no customer. The target and the card's figures are before any swap's fare.

Proved:

- The slider stops at every multiple of one step, and at all cash. Of the sums that are easy to count out, such as 500, 1,000 and 2,000, the step is the smallest that needs at most 101 stops. It's one shilling, or under a twentieth of the capital. Each stop's color comes from what that stop earns.
- A trip can leave at the earliest time and every quarter of an hour after it, up to the latest, always with the length and fare that were entered.
- Plans are tried on every day of the kind that has customers, with just that day's customers, the tariff's rates and the shop's capital. A day with no customers is left out.
- Over those days, no plan earns more than the target, by their exact totals after the trip's fare. The target includes a trip only if that earns more than staying open does at every stop.
- The card's commission is the target's daily average, to the nearest shilling, and its count of those served is exact.
- The card's split for "If you can't leave" is a stop that earns the most without a trip. It never earns less than nothing, or more than the target.
- The card's "within 2%" range runs from the target in both directions, for as long as each stop earns within 2% of it. That assumes the target's trip, if it has one.
- The card's "If you closed with" range runs in the same way, for as long as swapping to the target would gain no more than its fare on the average day. A swap pays at the next stop on either side.

Only tested:

- Where splits tie, the target is the middle of their longest run. Where trips tie, it's the earliest, and so is the trip that Plan suggests.
- If the swap's range is a single stop, the card says "If you closed with exactly 6,000 in cash".
- Every other figure "a day" is also an average, rounded to the shilling.

Limits:

- A split or a time in between those that are tried may earn more than the target, or much less than the stops beside it. On the example's days, finer ones gained under 1%. With very few customers, such a split can earn twice the target, or make its trip needless.
- The two ranges are proved only at the stops, though she'll usually close between two. There the advice on swapping can be wrong either way.
- The card gives only one range. Further outside it, a swap sometimes doesn't pay, and she may swap away from a split that's as good as the target.

### Whether a trip pays

Proved:

- A trip "pays" exactly when it earns more than staying open with the same split, and "loses" exactly when it earns less. The days on which it pays are counted the same way. It would pay at every fare up to the highest that's given, and at none above.
- In its breakdown, what's given up is the average that staying open would have earned in those minutes. The lines add up to the gain. To make them do so, the change once she's back may be off by less than a shilling and a half, so it can show KSh 1 when nobody comes after the trip.

Only tested: the trip's bars show the gain or loss at each time.

### The week

The week has at most 14 rows, each of which is one of the entered days, and a sum of cash for its first morning. It compares three habits: following the card, always swapping and never swapping.

Proved:

- The first day starts from the first morning's cash, and each other from the last close. She opens with exactly that, unless she swaps and pays the swap's fare. Cash plus phone balance is the capital at every opening and close, and after every customer.
- Each row is replayed with its own day's customers, its own kind's target and its own "Bank shut" tick.
- With the bank shut, or on a day with no customers, there's no swap, trip or fare. A day with no customers passes the till on unchanged.
- On any other day, following the card, she swaps exactly when her cash is outside its "If you closed with" range. Always swapping, she does so exactly when she isn't at the target. Never swapping, she doesn't.
- On those days she makes the target's trip, if it has one, under all three habits. If nobody comes after it, she closes with what she brought back.
- The week's commission is the sum for those who were served, less every fare, and its count of the unserved is exact.
- Removing a day or kind drops no rows but its own. The rest stay in order, each with the day that it had. Adding a row leaves the others as they were.
- If the capital is set below the first morning's cash, that cash falls to the new capital. Nothing else that was entered changes.

Only tested:

- The rows and the chart are those of following the card, and a row says what to turn on its swap or trip.
- A row can be ticked, removed, or moved by its arrows or its handle. It keeps its day through renames, corrections and files.
- Choosing a row lists who wasn't served. The week can be printed, without that list.

Limit: she makes the trip even if she already has the refill's split, so she pays its fare and may lose customers. The row says that there's nothing to turn.

### The week's rounding

The *rounding* is the sum in "Round swaps and trips to", from 1 to 10,000 shillings.

Proved:

- On every swap and trip, the sum that would bring her to the target or its refill is rounded to the nearest multiple of it, and a half goes up. If she hasn't that much, she turns the next multiple down. If either way gives nothing, she turns the exact sum.
- A trip's sum is worked out from what she has as she leaves, after any rounded swap and the morning's customers. Nothing else moves the till until she's back.
- The day goes on from what the rounded sum leaves her. The rules for when she goes, and the fares, stay the same.
- She's never left further from the split that she wanted than she was before. A rounding of 1,000, say, misses it by less than 1,000, and a rounding of 1 reaches it exactly.
- No kind's target depends on the rounding.

Only tested: the example's rounding is 1. Above 1, the week says that it's rounded, on paper too. Plan and the card show the same whatever it is.

Limit: a rounded sum can cost a customer, even one whom turning all that she has would have served.

### Entering days and customers

Proved:

- Adding customers to a day, or correcting some, leaves its other customers as they were.
- Each line of a pasted logbook becomes a customer or is reported as unreadable, apart from blank lines and a heading. Any first line with no digit is taken for a heading.

Only tested:

- A change goes to the chosen day and customer, and removing days, kinds or ticked rows takes just those.
- A logbook's line has a time, a withdrawal or a deposit, and an amount. Its text is kept after Escape, until it's added, Cancel is pressed or the page is reloaded.
- A time with no am or pm is on the 24-hour clock, so "2:30" is 02:30. Days warns of customers before 06:00.
- Sums are whole shillings, up to 10,000,000. The two grids, Shop and Week take them with or without commas between groups of three digits, and with or without "KSh " in front. A logbook also takes `KES 2,500`, `2500/=` and `2500.00`.
- In a logbook, an amount with commas needs quotes if it comes straight after a comma, since `09:15,deposit,500,101` may have a fourth column. A "KSh" or "KES" in front counts as part of the amount.
- A similar day shifts each customer's time and sum a little.

Limits:

- An evening's "6:30" passes for the morning's, with no warning.
- With a space after the comma, a fourth column can join the amount, so `09:15, deposit, 500,101` is KSh 500,101. The dialog shows only how many customers it will add.
- A crowd with a narrow range of sums, such as 5,000 to 5,200, may all want the same sum.
- Two days can have the same name, even if the page named them.
- A kind's name of 60 characters makes Plan and Days wider than a phone.

### The example's made-up customers

Proved:

- A customer who is added to a day is her own. A correction never changes whether a customer is made up. In a similar day, copies of made-up customers are made up, and copies of her own are her own.
- A made-up customer is served, and earns commission, just as her own would. Each kind's count of them is exact.
- Removing them leaves none in any kind. Her own customers stay as they were and in order, and emptied days stay. Nothing else changes, so the shop keeps the example's name, capital, rates and trip.

Only tested:

- All of the example's customers are marked as made up, and stay so through reloads and files. Typing, pasting a logbook and describing a crowd all add her own.
- While a kind has any, Plan, Days, the card and the week say how many, on paper too. The week counts all of a kind's, since they all go into its card.
- "Remove the made-up customers" on Days removes them, and so does "enter your own days" on Plan.

Limits:

- The example's commission rates are only illustrative, and the card doesn't say when its rates are still the example's.
- If she types or pastes her own figures over a made-up customer's, they're removed with the rest.

### Typing and pressing

All of this is only tested. Touch was tried on a simulated screen and not on a real phone, and Cmd wasn't tried on a real Mac.

- In the grids of customers and bands, one tap or a double click opens a cell. Enter, or a press somewhere else, keeps the change, and Escape drops it. An edit changes just its own cell, and the cursor stays with a row that moves.
- A press acts on the cell or control that it was aimed at, even if the change that it keeps moves that away.
- However a cell is left, if its text is refused, a message says that it wasn't kept, and what's allowed. It shows for 10 seconds, on whichever screen comes next. A blank name, and a start that another band has, are told of in the same way. Escape drops an allowed text with no message.
- Enter and Tab leave a refused cell open, to be put right, and so does a tap in its own row.
- If one end of the trip's hours is set past the other, the other follows it, but only to the time that a run of keys ends on. Each key's time is saved at once, so the other end may move and then come back. Enter, a pick from the open list or leaving the list ends the run, which is one step for Undo.
- Ctrl+Z is Undo, and Ctrl+Shift+Z or Ctrl+Y is Redo, with Cmd on a Mac. In a text field or an open cell, they change only that text. With a dialog open, they change nothing behind it.
- On a touch screen, a tap or a sideways slide moves a slider, and a swipe that scrolls changes nothing. A finger that lands and lifts without moving is a tap, even if it was only meant to stop the page from coasting.

### Saving, files and other tabs

The page keeps one shop in the browser's storage, and all of that browser's tabs share it.

Checked as the page runs: the week has no more rows than it may, each row's day exists, and the first morning's cash is no more than the capital. A file or a stored shop is refused if it breaks one of these, if a sum or a time is out of range, or if its bands are out of order.

Only tested:

- A blank shop keeps the capital, the rates, the trip, the swap's fare, the rounding and the kinds of day. It has no customers, and an empty week with half the capital on its first morning.
- A shop from before there were weeks opens with an empty week, its trip's fare as the swap's, and half its capital, rounded down, on the first morning. One from before there was rounding opens with a rounding of 1. In one from before customers were marked as made up, all are her own.
- The plan that's being tried, and Undo's history, last until the page is reloaded. A change in another tab also clears that history. A removed day, or the removed made-up customers, can be brought back only while it lasts.
- Opening another agent's file in one tab changes the rest, even behind an open dialog. So each form that adds customers names the shop, kind and day that they'll go to.
- An edit of a band that's still open is dropped, with a message, if another tab gives that band a new start.

Limits:

- The browser has no lock on its storage. If two tabs save in the same instant, one change may be lost, or go to the shop that the other has just opened.
- About 59,000 customers nearly fill the storage. With that many, the card and each change on Week take about 2 seconds. Plan has taken 7 seconds to open with 365 days of one kind.

## The code

```sh
stet test       # Some of the tests need Chromium.
stet prove
stet release    # Writes the site to site/dist.
```

These folders are in site/src. Each file's tests are beside it, and the page's tests share helpers.tests.

- **rules/** has plain functions and their claims. book.stet has the shape of all that was entered, and book/ has what's done with it.
- **state/** has what's saved, with Undo, and what's chosen and being tried.
- **input/** has the fields, the grid and the keys that the screens share. presses.stet follows a press from start to end.
- **plan/**, **days/**, **shop/**, **card/** and **week/** are the five screens.

The page uses Stet's look, tabs, dialogs, toasts, tooltips, shortcuts, icons, uploads, undo, sortable list, and data table with its grid. The week's rows are a sortable list and not a data table, since a table's rows can't be dragged. It leaves out the two-thumbed range slider for the trip's hours, where two lists of times are easier to set exactly. The charts are drawn by hand, as this toolchain has no part for them.
