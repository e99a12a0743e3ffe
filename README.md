# Headcount Through Reorganizations

A staffing dashboard that tells departures from transfers, and shows history under either the organization chart of the time or today's. It invents a company with five years of dated hires, moves and exits, and seven reorganizations in which departments split, merge and change parents.

It's a web page with no server, written in Stet. Stet's pages are experimental, and this one has only been tried in Chromium.

    stet run --watch    # serves it, and prints its address (needs Node 22.15 or later)
    stet test           # runs the tests (needs Chromium)
    stet prove          # proves the claims

## Using it

- **Drill in** by choosing a wedge of the sunburst, and go back up through its hub. "Find a group" also reaches departments that have closed.
- **Drag across the timeline** to choose months, or across **turnover by length of service** to choose who is counted. Drag inside a selection to slide it, and press Escape to abandon a drag. The thumbs under each chart do the same by keyboard.
- **Throw the switch** to restate the past on today's chart. Amber marks what comes only from redrawing, and the table under the charts traces each difference to its reorganization.
- **Choose a bar of the bridge** to list its people, open a career, or download them as CSV.

The company, group, brushes and switch are kept in the address, so a link shares them and Back undoes a step.

## The rules

1. Starting headcount plus joiners, minus leavers, equals ending headcount, for every group.
2. A move is a transfer only when it crosses the edge of the selected group.
3. Nobody belongs to two departments on the same day.

Where the brief is silent, the page decides as follows.

- People work in teams, teams are in departments, and departments are in divisions. A reorganization moves whole teams, so restating never has to guess.
- The records run from 2022 to 2026, and "today" is the end of 2026.
- Joiners and leavers are hires and departures, transfers, and people *redrawn* in or out by a reorganization. Service is measured on each day, so with a range of it selected, people also *age* in and out.
- Headcount is taken at the close of a day. An exit is dated on the first day that the person isn't counted.
- On one day, exits come first, then service grows, then the chart is redrawn, and then people move. So someone who leaves a team on the day that it's redrawn can be both redrawn out and transferred in.
- Turnover is departures per year over the average daily headcount. A year is 365.25 days, so a band of service can begin a day off the anniversary.
- Reorganizations are backdated from the oldest on. Where two affect the same figure, each one's share depends on that order, though their total doesn't.

## What's proved

These hold for any people, charts, group, dates and length of service, whenever the code returns. They're in site/src/rules.

- Every bridge balances. Its start and end are each counted from the records, and each line between them equals a count made day by day (bridge.stet, ledger.stet).
- A transfer is counted exactly when someone with the selected service changes teams, and that day's chart has one of the two teams inside the group and the other outside (crossing.stet).
- A person's stints never overlap, and nobody is in two departments on one day (person.stet, scope.stet). The departments' full headcounts add up to the company's.
- Someone who hasn't left is never a departure, and someone who never changed teams is never a transfer. The company as a whole has no transfers.
- Restating uses today's chart on every day, leaves nobody redrawn, and changes none of the company's headcounts, joiners or leavers. It can only count a person differently if it puts one of their teams on the other side of the group's edge (history.stet, promises.stet).

## What's only tested

- What a split, a merger or a new parent does to a chart, which chart is in force on a day, which teams it puts in a group, and where months and bands of service begin. The proofs take those as given.
- Average headcount and every rate, the monthly series, each reorganization's share of a difference, and the names, dates and places in the lists.
- The invented company.
- All that's drawn, and that the controls pass the right selection to the rules. Page tests read back figures, bars, lines and tables, and compare them with a slow daily roll call (site/src/roll_call.tests). Others interrupt drags, go Back, resize the window and click at random.

## The code

In site/src, rules/ does the counting, invent/ makes the company, figures/ turns counts into shapes, rows and sentences, state.stet follows the address, and views/ draws.

It uses Stet's look, data_table, range_slider, combobox, tabs, dialog, tooltips and icons. Stet has no part for charts, so those are drawn here. It leaves out tree_view, since the sunburst is the tree and the groups inside one need a table's columns, and shortcuts, since the page has no commands beyond its controls.
