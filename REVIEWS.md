# Reviews

## 8 January 2027, at dc5c711

**No bug found.** Two things are for the owner to decide, below.

### What was tried

All of it was on the served page, in Chromium. No real screen reader or phone was used.

- **Figures.** About 1,000 random selections in ten companies were compared with a separate count made from the people's records. They favored a reorganization's month, the ends of the records and single bands, on both charts and with any reasons. That covered both tables of bridges, each reorganization's share of the counts, "Why people left", the legends, the hub and the moves inside. All agreed, but for an exact 365.25%, which the page rounds up.
- **Lists.** 30 downloads (2,269 rows) and 81 careers agreed with the same count. The list was also sorted by each column, paged and searched, and searched again in two other languages and a far time zone.
- **Edges.** Closed and unopened departments, bases of zero and one person-day, the last company, and odd addresses. Both tables showed every column at 1024 pixels, even with rates of 36525.0%.
- **Controls.** Drags let go outside the chart, Escape and Back during a drag, thumbs that meet, touch, several steps Back, the finder, and sorting by a column that then goes.

### For the owner to decide

1. **A total can be far from the column above it, when a row came or went.** README.md has this as its open question, and the note under the table explains it. But it's one click from the first screen, and the ticket says that counts are added up.
   - At `/?group=Customers`, the rows have Departures of −72, −12 and −10, and "Customers total" has −54. They end with 117, 75 and 37, and it ends with 112.
   - At `/?group=Brand`, the rows have turnover of 23.0% and 8.5%, and "Brand total" has 0.0%†.
   - At `/?group=Customers&months=22-35`, Support's row has 40 departures, and all came after it left Customers.

   Each total is the group's true figure. But nothing marks the row that came or went, so an analyst could charge its departures to the wrong group, or take the total for a mistake. Should such a row be marked, or count only its time inside?
2. **An address can name a department that the company never had.** The first company has no Data, and the finder says so. But `/?group=Data` shows the trail "Company › Technology › Data", zeros, and "Data reads the same on both charts for this selection." It takes an address edited by hand. Should it open at the company, as other nonsense does?

### Noticed, and not counted as bugs

- Escape abandons a drag across a chart, but not a drag of a thumb.
- "Joiners and leavers" keeps its page number when the group or months change, so a new list can open on its last page.

## 8 January 2027, a second look, at bb1e014

**One small bug, and no wrong figure.** One more thing is for the owner to decide.

### The bug

1. **On a phone or a tablet, choosing a bar opens its list in the middle.**
   - Input: open `/` in a window of 375 by 667 with touch, and tap the bridge's bar for Departures.
   - Right answer: the list from its start, with Nadia Adler first. README.md says that choosing a bar lists its people, and on a laptop the tabs and all ten rows come into view.
   - What it did: it jumped to the end of the fourth person's card, so the first name in view is the fifth, Dalia Ivanov. The tabs are 980 pixels above the toolbar's lower edge. The search, the filters, "Download CSV" and the first four names are out of sight too, so someone who reads on from there misses those people.
   - A count in "Why people left" does the same. It skipped two to four names at each of seven sizes, from 360 by 740 to 768 by 1024, and including a phone on its side.

### For the owner to decide

1. **Should the charts print?** Nothing promises it, but the ticket's analyst takes figures to a meeting. Print `/?group=Customers` without "Background graphics", as Chromium does by default.
   - Every bar goes, and the timeline's lines are blank for just the selected months.
   - The two turnover charts keep only their dots, which are the *other* chart's rates. So the last quarter of 2023 seems to have about 22%, where its bar had about 26%.
   - The tables print well, and the bars and lines come back with "Background graphics" ticked. Forced colors, as in a high-contrast theme, hide the bars too.

### What was tried

This review left the counts to the last one. It used the site that `stet release` builds, in Chromium, and saw the bug under `stet run --watch` too. No real phone, printer or screen reader was used.

- **Leftover state.** Nearly 500 random clicks, taps, drags, canceled touches, Backs and Forwards. After every few, the toolbar, the summary, the charts and the table of redrawing were compared with a fresh load of the address. They never differed.
- **What's drawn.** 500 random selections from 40 companies, at eleven widths from 320 to 1920 pixels. Each turnover bar and dot was at the height of its rate, and no labels overlapped.
- **Other companies.** The first 1,500 were invented without a panic, and each reorganization redrew someone. In 150 of them, every career was worked out for one group and band, and the counted steps were as many as the list's rows.
- **The rest.** Every group's name in the finder, the Tab order, the focus after a control goes, 250 quick presses on a thumb, a shared link on a slow connection, dark mode, forced colors, printing, and where each jump down the page lands.

### Noticed, and not counted as bugs

- The headline and the summary can wrap during a drag, which moves the charts. At `/?group=Sales&months=0-59` and 1024 pixels, sweeping the timeline from right to left moves it by up to 46 pixels.
- At 320 pixels, the legend of turnover by length of service can spill out of its panel, and make the page scroll sideways.
