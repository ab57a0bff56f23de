# Cash or Phone Balance

A mobile money agent needs banknotes for withdrawals and phone balance for deposits, and each transaction turns one into the other. This page helps her supervisor divide her working capital between the two. It shows who gets turned away, and when closing the shop for a refill trip pays.

It runs in the browser with no server, and keeps the shop in that browser's storage. It's written in Stet, whose pages are experimental. It has been tried only in Chromium.

## Using it

A first visit shows a made-up shop. Its commission rates are only illustrative.

- **Plan.** Pick a kind of day and slide the opening split. The slider is colored by the commission that each split earns. Under it each day is replayed, with a red dot and a row for each customer who wasn't served. Slide along the trip's bars to close the shop at that time.
- **Days.** Enter typical days of each kind: describe a crowd, paste a logbook, or type customers one by one. "Add a similar day" varies one, so that a target doesn't hang on one day's luck.
- **Shop.** Set the capital, the commission bands, and the trip's length, fare and hours. Save a file for each agent.
- **Morning card.** Print a target for each kind of day.

```sh
stet run --watch    # Serves it at http://127.0.0.1:8080, and needs Node 22.15 or later.
stet test           # Some of the tests need Chromium.
stet prove
stet release        # Writes the site to site/dist.
```

## The rules

These are proved in site/src/rules, for every call that returns:

- Cash plus phone balance equals the working capital to the shilling, before and after every customer, with or without a trip. Commission and fares never touch it.
- While the shop is open, a customer is served in full if the till covers them. Otherwise they're turned away and no money moves.
- Exactly those who arrive during the trip are lost. That's from the minute that she leaves up to, but not including, the minute that she's back.
- Each customer has one turn, in order of arrival. Between customers, money moves only on the trip.
- A day's commission is the sum for those who were served. The tariff gives an amount the rate of the band that it falls in.
- Over the days entered, no other plan earns more than the morning target, after fares. The plans compared are every stop of the slider, with no trip or with any of the departures offered and any stop as the refill. A split between two stops, or a time between two departures, might earn more.
- A target includes a trip only if that earns more than staying open does at every stop.

These are only tested:

- Turning the saved days into priced customers, listing the stops and departures, and reading logbooks and files.
- Averages, the trip's breakdown and highest fare, the range that earns within 2%, and which of several equal splits is chosen.
- All that the page shows. Page tests compare its figures, lists and drawings with a small shop that was worked out by hand. The search is also compared with a slow model that tries every plan.

## Choices that the brief left open

- One plan serves every day of a kind, since in the morning she knows only what kind of day it is. Each day starts afresh from the opening split, including each day of a school fee week.
- A customer who is turned away or lost doesn't come back. Serving takes no time, and customers in the same minute are taken in the order that they were entered.
- A trip can bring back any split. Departures are a quarter of an hour apart, and the slider has at most 101 stops, at round sums.
- Where splits tie, the target is the middle of their longest run. Where trips tie, it's the earliest.
- A day with no customers is left out. An amount below the first band earns nothing.
- Figures "a day" are averages rounded to the shilling, but plans are compared by their exact totals.
- Sums are whole shillings, up to 10,000,000.
- The plan that's being tried, and Undo's history, last until the page is reloaded.

## The code

In site/src, rules/ has plain functions and their claims, and state/ has what's saved and what's being tried. plan/, days/, shop/ and card/ are the four screens.

The page uses Stet's look, tabs, dialogs, toasts, tooltips, icons, uploads, undo, and data table with its grid. It leaves out the two-thumbed range slider for the trip's hours, where two lists of times are easier to set exactly. The charts are drawn by hand, as this toolchain has no part for them.
