# Reviews

## 8 January 2027, at dc5c711

**No bug found.** Two things are for the owner to decide, below.

### What was tried

All of it was on the served page, in Chromium. No real screen reader or phone was used.

- **Figures.** About 1,000 random selections in ten companies were compared with a separate count made from the people's records. They favored a reorganization's month, the ends of the records and single bands, on both charts and with any reasons. That covered both tables of bridges, each reorganization's share of the counts, "Why people left", the legends, the hub and the moves inside. All agreed, but for an exact 365.25%, which the page rounds up.
- **Lists.** 30 downloads (2,269 rows) and 81 careers agreed with the same count. The list was also sorted by each column, paged and searched, and searched again in two other languages and a far time zone.
- **Edges.** Closed and unopened departments, bases of zero and one person-day, the last company, and odd addresses. Both tables showed every column at 1024 pixels, even with rates of 36525.0%.
- **Controls.** Drags let go outside the chart, Escape and Back during a drag, thumbs that meet, touch, several steps Back, the finder, and sorting by a column that then goes.

### For the owner to decide

1. **A total can be far from the column above it, when a row came or went.** README.md has this as its open question, and the note under the table explains it. But it's one click from the first screen, and the ticket says that counts are added up.
   - At `/?group=Customers`, the rows have Departures of −72, −12 and −10, and "Customers total" has −54. They end with 117, 75 and 37, and it ends with 112.
   - At `/?group=Brand`, the rows have turnover of 23.0% and 8.5%, and "Brand total" has 0.0%†.
   - At `/?group=Customers&months=22-35`, Support's row has 40 departures, and all came after it left Customers.

   Each total is the group's true figure. But nothing marks the row that came or went, so an analyst could charge its departures to the wrong group, or take the total for a mistake. Should such a row be marked, or count only its time inside?
2. **An address can name a department that the company never had.** The first company has no Data, and the finder says so. But `/?group=Data` shows the trail "Company › Technology › Data", zeros, and "Data reads the same on both charts for this selection." It takes an address edited by hand. Should it open at the company, as other nonsense does?

### Noticed, and not counted as bugs

- Escape abandons a drag across a chart, but not a drag of a thumb.
- "Joiners and leavers" keeps its page number when the group or months change, so a new list can open on its last page.
