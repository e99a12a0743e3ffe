# Headcount Through Reorganizations

A staffing dashboard that tells departures from transfers, and shows history under either the organization chart of the time or today's. It invents a company with five years of dated hires, moves and exits, and seven reorganizations in which departments split, merge and change parents.

It's a web page with no server, written in Stet. Stet's pages are experimental, and this one has only been tried in Chromium.

    stet run --watch    # serves it, and prints its address (needs Node 22.15 or later)
    stet test           # runs the tests (needs Chromium), and with --scripts those of printing too
    stet prove          # proves the claims

## Using it

- **Drill in** by choosing a wedge of the sunburst, and go back up through its hub. "Find a group" also reaches departments that have closed.
- **Drag across the timeline** to choose months, or across **turnover by length of service** to choose who is counted. Drag inside a selection to slide it, and press Escape to abandon a drag. The thumbs under each chart do the same by keyboard.
- **Throw the switch** to restate the past on today's chart. Amber marks what comes only from redrawing, and the table under the charts traces each difference to its reorganization.
- **Untick a reason** in "Why people left" to take it out of turnover, so that a layoff isn't read as people quitting.
- **Choose a bar of the bridge,** or a reason's count, to list its people, open a career, or download them as CSV.

The company, group, brushes, switch and ticked reasons are kept in the address, so a link shares them and Back undoes a step.

## The rules

1. Starting headcount plus joiners, minus leavers, equals ending headcount, for every group.
2. A move is a transfer only when it crosses the edge of the selected group.
3. Nobody belongs to two departments on the same day.
4. The steps that a career counts are exactly that person's rows in the list of joiners and leavers, before any search or filter, with the same dates and lines of the bridge.
5. A rate is marked exactly when its own base is small, wherever it's shown.
6. Everyone who leaves the company from the selection is counted under exactly one reason. The ticked reasons add up to Departures, and the rest to Other exits.
7. Choosing reasons never changes a headcount, a joiner, a transfer, a redrawing, an aging, the person-days or apparent turnover. With all four ticked, every exit is a departure.
8. The total of "Groups inside" adds up across, and sorting never moves it or changes it.
9. If no row of "Groups inside" says that it came or moved, the rows add up to the total in Start, Hires, Departures and End.
10. A list that's just been asked for, or whose selection has changed, starts with its first person.
11. The selected group is always one that this company has had.

Where the brief is silent, these apply.

- People work in teams, teams are in departments, and departments are in divisions. A reorganization moves whole teams, so restating never has to guess.
- A reorganization has to make sense on the chart of its day. A split takes only its source's teams, to a department that has none. A merger needs two open departments, and a new parent has to be new.
- The records run from 2022 to 2026, and "today" is the end of 2026.
- Joiners and leavers are hires and exits, transfers, and people *redrawn* in or out by a reorganization. Service is measured on each day, so with a range of it selected, people also *age* in and out.
- Bands of service begin after a fixed number of days, such as 183, which can be two days off the anniversary.
- Headcount is taken at the close of a day. An exit is dated on the first day that the person isn't counted.
- On one day, exits come first, and then service grows. Then each person goes straight from their team on the old chart to their team on the new one. If that takes them into or out of a group, it's a transfer when either chart has the group's edge between the two teams, and otherwise they're redrawn.
- A transfer is charged to the service of its own day. So someone can age into a band and transfer out of it on one day, without ever being in its headcount.
- A career tells the whole story. A step names a line of the bridge only if the bridge on show counts it, and otherwise says "Not counted". Each aging that the bridge counts has a step of its own, before a move or a redrawing on the same day.
- People can share a name. The list and the career show the id that's in the CSV, and the list's search finds it.
- Turnover is departures per year over the average daily headcount. A year is 365.25 days.
- A departure is an exit for a ticked reason, and at least one reason is always ticked. Apparent turnover counts every exit, since a comparison of staff lists can't see reasons.
- While a reason is unticked, the bridge, both tables of bridges, the list, the CSV and careers have "Other exits", and the two turnover charts leave those people out. The toolbar, the headline, a career's note and the definitions name the ticked reasons. With all four ticked, "Other exits" appears nowhere, and the list drops that filter.
- "Why people left" always has all four reasons, and ticking changes none of its figures. The other chart's count and rate are each amber if they differ as they're written. Only the shown chart's count lists its people, since the list is of that chart.
- While a reason is unticked, the address has the ticked ones, as in `reasons=resigned,retired`. The other words are `dismissed` and `laid-off`. Order and repeats don't matter, unknown words are ignored, and if none is left, all four count. The choice outlasts drilling, brushing, the switch and inventing another company. Choosing a reorganization from its list resets it.
- An address that names a department which the company never had opens at the company, as an unknown name does, and keeps its other parts. A department that has closed, or opens later, is still shown.
- A rate's base is small below ten person-years, that is, at 3,652 person-days or fewer. Such a rate is still shown, with a † that a line nearby explains, and still sorts by its number. A bar has its † at its foot, and a dot inside it. A dash has no mark, and nor has a difference in points.
- The headline says that a group reads the same on both charts when their two rows in the table of redrawing have the same figures, and so have both sides of "Why people left". A mark isn't a figure: if two equal rates differ only in their marks, the summary shows both, without amber. The company and a closed department have headlines of their own.
- While a reason is unticked, the company's headline names the division with the highest turnover on the chart that's shown, or says that nobody left for a ticked reason. Rates are compared before rounding, and a tie goes to the first in the alphabet. A division with a dash for its rate is passed over.
- When the selected group has nobody on the sunburst's day, but has at the other end of the selected months, the sunburst says how many, and offers to show them.
- The trail shows where a group sat on the sunburst's day. A department that isn't open then is shown where it opens, or where it closed.
- Reorganizations are backdated oldest first, and the table of redrawing says so. Where two affect the same figure, each one's share depends on that order, though their total doesn't.
- "Groups inside" ends with a total, such as "IT total". Where there's no table, there's no total. It's always the selected group's own bridge, with rates from its own counts and person-days. That's the sum of the rows, except that it leaves out transfers and redrawing between them, and counts a row only while it's inside the group. A row that comes or goes has its people redrawn in or out.
- Under its name, a row of "Groups inside" has a line for each time that its parent changed from or to the selected group, on a day in the selected months: "Moved to Commercial on 1 Nov 2023", or "Came from Customers on 1 Nov 2023". That goes for teams too. A department that only opens or closes has none, and nor has any row on today's chart. One that closed in one division and reopened in another would have moved on the day that it reopened, though no invented company does that.
- Both tables of bridges show all their columns in a window that's 1024 pixels wide.
- Choosing a bar or a reason's count goes to the start of its list, with the tabs just clear of the toolbar, in a window of any size. "See the causes" stops clear of the toolbar too.
- The list of joiners and leavers returns to its first page whenever the company, group, months, service, chart or ticked reasons change. That includes Back, Forward, a drag that's then abandoned, and changes made while another tab is showing. Its search, filters and sorting stay. Opening a career keeps the page.
- Every bar, line, tag and legend key prints without "Background graphics", and keeps its color in a high-contrast theme. There's no layout for paper, but a chart isn't cut between sheets.
- A line that explains a † or a tag keeps its room while it isn't needed, so that no chart moves or changes size when it comes or goes.

## What's proved

These hold for any people, charts, group, dates, length of service and ticked reasons, unless the page stops with a panic. They're about the counting: that the page shows those counts, in the right places, is only tested. The files are in site/src/rules and site/src/figures.

**The records**

- A person's stints never overlap, and nobody is in two departments on one day (person.stet, scope.stet).
- A move or an exit is accepted exactly when the person hasn't left, and it's later than their hire and their last move. A move must also be to another team. Neither changes where the person was on an earlier day (person.stet).
- A split, a merger or a new parent moves just the teams or the department that it names. A split changes no group but its two departments, and a merger leaves no team behind (chart.stet).
- Each chart is the one before it with one change, and is in force from that change's day until the next one's (history.stet).
- The trail is read from a chart that has the selected group, if any chart in the history being shown has it (history.stet).
- Choosing a group selects it if the company has had it, and otherwise the company, and changes nothing else in the selection (site/src/selection.stet).
- Months are the calendar's, and bands of service have no gaps or overlaps (calendar.stet, service.stet).

**The bridge**

- Every bridge balances. Its start and end are each counted from the records, and each line between them equals a count made day by day (bridge.stet, ledger.stet).
- A bridge's person-days are the sum of each day's headcount (bridge.stet).
- Someone who stays with the company, and has the selected service, is transferred or redrawn exactly when they're in the group on one day and not on the next, or the other way round. They're counted once (promises.stet).
- If such a person changes teams, and that takes them in or out, it's a transfer, unless both teams were redrawn across the edge that day. If they're in the group on both days, it's counted as a move inside (promises.stet, ledger.stet).
- Someone who hasn't left is never on either line of exits, and someone who never changed teams is never a transfer. The company as a whole has no transfers, and counts everyone on its staff when no length of service is selected (promises.stet).
- Each time that someone joins or leaves is found once, with the right person, day and teams, and nothing else is found (ledger.stet). The list has a row for each, with that person's id and name, the date, the line of the bridge and, for an exit alone, its reason (people_rows.stet).
- A career has one counted step for each time that the bridge counts that person, with that date and line, and no other counted step (career.stet).
- Each bar of the bridge begins where the last ended, and together they reach its end if no line with anyone on it is left out (waterfall.stet). Nobody ages in or out unless a length of service is selected (promises.stet).

**Reasons for leaving**

- An exit is counted on the day that ends the person's record, if the selection had them the day before. It's a departure if its reason is ticked, and another exit if it isn't. With all four ticked, every exit is a departure (promises.stet).
- Each of the four reasons has one count, which equals a count made day by day of those who left for it. The ticked ones add up to Departures, and the rest to Other exits (exits.stet).
- Choosing reasons changes neither end of a bridge, nor its person-days, its apparent turnover or any line but the two of exits, whose sum stays the same (promises.stet).
- Ticking or unticking a reason changes no other, and is refused exactly when it's the only one ticked (reasons.stet).

**What adds up**

- The divisions add up to the company in headcount, hires, departures, other exits and aging, and so do the departments, and the teams. At each level, transfers in equal transfers out, and the same goes for redrawing. One department's transfer out is another's transfer in, on the same day (promises.stet).
- On any day, the headcounts of the groups directly inside one add up to its own (promises.stet).
- If no row of "Groups inside" came or moved, the rows add up to the group's own bridge in start, hires, departures and end. Each coming or going that's found is true: the row had the one parent earlier in the selected months or on their eve, got the other on that day, and just one of the two is the selected group (groups_inside.stet).
- The rows of "Groups inside" add up to the total in start, end, hires, departures, other exits, aging and person-days, as long as they hold just the group's teams from start to end. Transfers and redrawing needn't add up, but each is off by as many in as out (promises.stet). If a row joins or leaves the group in those months, any column may differ from its total.
- The rows of "Groups inside" are just the groups that were directly under the selected one in those months or on their eve, and each is given its own bridge (groups_inside.stet).
- Each row of "Groups inside", and its total, has the counts and person-days of the bridge that it's given, and adds up across (bridge_rows.stet).
- Each month's figures for the timeline equal a count made day by day (monthly.stet). Any run of months has the same start, end, departures, transfers out, people redrawn out and person-days as its bridge. Each selected month is in just one bar (turnover.stet).
- Any run of bands of service has the same departures, transfers out and person-days as its bridge (turnover.stet).

**Restating**

- Restating uses today's chart on every day, leaves nobody redrawn, and changes none of the company's headcounts, joiners or leavers. It can only count a person differently if it puts one of their teams on the other side of the group's edge (history.stet, promises.stet).
- Backdating the reorganizations one by one leads from the bridge as it was to the one on today's chart. A reorganization has no share in the difference if it took no team into or out of the group, or came before the selected months (restatement.stet).
- In the table of redrawing, each row's counts add up across, and the shares add up to the whole difference in each count (bridge_rows.stet).

**Small bases**

- A rate keeps the person-days that it was given, and is written with a † exactly when those are under ten person-years. A dash never is (rate.stet, phrase.stet).

### Where the proofs stop

The proofs cover counts and records, and not words or shapes. Of rates, they cover only the †, and that choosing reasons leaves apparent turnover alone. They don't cover the code that hands the selection from one proved function to the next: state.stet and the views.

They take some definitions as given, so read these as part of the claims: `happens` and `is_across_edge`, which say what each line of the bridge means; `Scope.headcount`, `Scope.counts` and the one-line checks that it calls; `Chart.allows`, `Chart.parent_if_open` and `History.ever_has`; and the tables of units and of bands.

## What's only tested

- Which counts go into each rate, so that turnover has departures and no transfers. Also the arithmetic, the rounding and the differences between rates.
- That each rate on the page is given its own base, and that its mark is drawn, named for screen readers and explained.
- That a reorganization which did touch a group gets the right share of the difference.
- The words and years of service in the lists, their filters, and the text of the CSV.
- That a list starts with its first person, both on its first page and in the window.
- Reading and writing the address, and setting each reason's figures beside the other chart's.
- That a row which came or moved more than once has a line for each time, and the lines' words.
- That the trail names the right groups from its chart.
- That the total of "Groups inside" is given the selected group's bridge, and that sorting never moves or changes it.
- A career's words and order, and its steps that aren't counted.
- The sunburst, which does its own counting, and the list of reorganizations and the headline, with its choice of division.
- The invented company, apart from the rules for its records and that its ids are in order.
- That the charts print, and keep their colors in a high-contrast theme. The scripts in test/ print to a PDF, and have Chromium force its colors.
- All that's drawn, and that the controls pass the right selection to the rules.

Most of these are compared with a slow daily roll call, which has its own calendar and draws its own charts (site/src/roll_call.tests). Page tests do that for six companies, by reading back figures, bars, tables and the download. busy_days.tests does it for small generated companies in which hires, moves, exits and reorganizations keep falling on the same day, under any choice of reasons. Other page tests interrupt drags, go Back, resize the window, tab through the controls and click at random.

## What's checked as it runs

The page panics, and doesn't show a wrong figure, if it's asked for months or bands that are backward or out of range, or if an invented move, exit or reorganization is refused. So does a career, if the bridge counts something that matches nothing on the person's record, or no band's edge. Each new selection is checked to have a group that its company has had. Nonsense in the address gets a default first.

## The code

In site/src, rules/ does the counting, invent/ makes the company, figures/ turns counts into shapes, rows and sentences, state.stet follows the address, and views/ draws. The two scripts in test/ drive Chromium from Node, since a page test can't print to a PDF or force colors.

It uses Stet's look, data_table, range_slider, combobox, tabs, dialog, tooltips and icons. Stet has no part for charts, so those are drawn here. It leaves out tree_view, since the sunburst is the tree and the groups inside one need a table's columns, and shortcuts, since the page has no commands beyond its controls.
