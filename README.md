# Headcount Through Reorganizations

Reorganizations make a company's turnover hard to trust, because a team that moves to another division looks like people leaving. This page helps a personnel analyst tell the two apart. It invents a company with five years of dated hires, moves and exits, and seven reorganizations in which departments split, merge and change parents.

It's a web page with no server, written in Stet. Running it needs Node 22.15 or later, and testing it needs Chromium.

    stet run --watch       # serves the page, and prints its address
    stet test --scripts    # runs all the tests
    stet prove             # proves the claims

## The words that it uses

- People work in teams, teams are in departments, and departments are in divisions. A **group** is any of those, or the whole company. An organization **chart** says where each one sits.
- A **bridge** leads from a group's starting headcount to its ending one. It has a line for each way of joining or leaving.
- A **departure** is an exit from the company, for a reason that you've ticked. The four reasons all start ticked.
- A **transfer** is a change of team that takes someone into or out of the selected group.
- **Redrawing** is when a reorganization takes people into or out of a group, by moving their whole team.
- **Restating** counts the past as if today's chart had always been in force, so that nobody is redrawn. The records run from 2022 to 2026, and "today" is the end of 2026.
- **Turnover** is departures per year, over the average daily headcount. **Apparent turnover** counts every exit, and everyone transferred or redrawn out, as a comparison of staff lists would.
- A rate's **base** is its person-days, which are the sum of each day's headcount.

## An example

Run `stet run --watch`, and open <http://127.0.0.1:8080/?group=Customers>. That shows the Customers division in 2023 and 2024, when it had about 158 people on an average day.

1. **Apparent turnover is 57.2%.** The bridge goes from 215 people to 112, and 181 names leave its staff list in the two years.
2. **Turnover is 17.1% as it was,** because only 54 of them left the company. Another 11 transferred, and 116 were redrawn out when Support moved under Commercial on 1 Nov 2023.
3. **Turnover is 12.7% on today's chart.** Choose "See the causes" for the table of redrawing, which gives each reorganization's share of the difference. Giving Support's past to Commercial takes off 7.2 points. Logistics has joined Customers since, which adds 3.1, and Training has gone, which takes off 0.3.

## Using it

- Choose a wedge of the sunburst to drill in, and its hub to go back up. "Find a group" also reaches departments that have closed.
- Drag across the timeline to choose months, or across "Turnover by length of service" to choose who is counted. Drag inside a selection to slide it, and press Escape to abandon a drag. The thumbs under each do the same by keyboard.
- Read "Groups inside" for the bridge of each group that's directly under the selected one.
- Throw the switch to restate the past. Amber marks what comes only from redrawing.
- Untick a reason in "Why people left" to take it out of turnover, so that a layoff isn't read as people quitting.
- Choose a bar of the bridge, or a reason's count, for **the list** of its people. You can then open a person's career, or download the list as CSV.

The company, group, months, service, chart and ticked reasons make up the **selection**. It's kept in the address, so a link shares it and Back undoes a step.

## Rules that must always hold

1. Starting headcount plus joiners, minus leavers, equals ending headcount, for every group.
2. A move is a transfer only when it crosses the edge of the selected group.
3. Nobody belongs to two departments on the same day.
4. The steps that a career counts are exactly that person's rows in the list, before any search or filter, with the same dates and lines of the bridge.
5. A rate is marked with a † exactly when its own base is small, wherever it's shown. That's below ten person-years, or at 3,652 person-days or fewer.
6. Everyone who leaves the company from the selection is counted under exactly one reason, and at least one reason is ticked. The ticked reasons add up to Departures, and the rest to Other exits. Ticking only moves exits between those two lines, so it changes no other line, and no headcount, person-days, apparent turnover or figure in "Why people left".
7. The total of "Groups inside" is the selected group's own bridge, with its own rates. It adds up across, and sorting never moves or changes it. Unless a row says that it came or moved, the rows add up to it in Start, Hires, Departures and End.
8. The list starts with its first person whenever it's asked for, or any part of the selection changes. That includes Back, Forward, a drag that's then abandoned, and a change made while another tab is showing. Its search, filters and sorting outlast a change of selection, and its page outlasts opening a career.
9. The selected group is one that this company has had at some time, even if it has closed or opens later. An address that names any other opens at the company, and keeps its other parts.

## The other rules

### Days and service

- Headcount is taken at the close of a day, and an exit is dated on the first day that the person isn't counted. A year is 365.25 days.
- Service is measured on each day, so while a range of it is selected, people also *age* in and out. Its bands begin after a fixed number of days, such as 183, which can be two days off the anniversary.
- On one day, exits come first, and then service grows. Then each person goes straight from their team on the old chart to their team on the new one. If that takes them into or out of a group, it's a transfer when either chart has the group's edge between the two teams, and otherwise they're redrawn.
- A transfer is charged to the service of its own day. So someone can age into a band and transfer out of it on one day, without ever being in its headcount.

### Reorganizations

- A reorganization moves whole teams, and has to make sense on the chart of its day. A split takes only its source's teams, to a department that has none. A merger needs two open departments, and a new parent has to be new.
- The table of redrawing backdates reorganizations oldest first, and says so. Where two affect the same figure, each one's share depends on that order, though their total doesn't.
- The toolbar's trail shows where a group sat on the sunburst's day. A department that isn't open then is shown where it opens, or where it closed.
- If the group has nobody on the sunburst's day, but has at the other end of the months, the sunburst says how many, and offers to show them.

### Reasons for leaving

- "Other exits" appears only while a reason is unticked. It's then in the bridge, "Groups inside", the table of redrawing, the list, the CSV and careers, and the two turnover graphs leave its people out. The toolbar, the headline, a career's note and the definitions name the ticked reasons. Ticking all four drops the list's filter for other exits.
- "Why people left" always has all four reasons. The other chart's count and rate are each amber if they differ as they're written. Only the shown chart's count lists its people.
- While a reason is unticked, the address has the ticked ones, as in `reasons=resigned,retired`. The other words are `dismissed` and `laid-off`. Order, repeats and unknown words don't matter, and if no known word is left, all four count.
- The ticks outlast drilling, dragging, the switch and inventing another company. Choosing a reorganization from its list resets them.

### Marks and the headline

- A line near each † explains it, and a marked rate sorts by its number. A bar has its † at its foot, and a dot has it inside. A dash has no mark, and nor has a difference in points.
- A mark isn't a difference. If two equal rates differ only in their marks, the summary shows both, without amber.
- The headline says that a group reads the same on both charts when its two rows in the table of redrawing have the same figures, and so have both sides of "Why people left". The company and a closed department have headlines of their own.
- While a reason is unticked, the company's headline names the division with the highest turnover on the shown chart, or says that nobody left for a ticked reason. Rates are compared before rounding, a tie goes to the first in the alphabet, and a division with a dash is passed over.

### Groups inside

- The table ends with its total, such as "IT total", and where there's no table, there's no total. Unlike a plain sum, it leaves out transfers and redrawing between the rows, and counts a row only while it's inside the group. A row that comes or goes has its people redrawn in or out.
- A department's or a team's row has a line for each time in the selected months that its parent changed from or to the selected group. That reads "Moved to Commercial on 1 Nov 2023", or "Came from Customers on 1 Nov 2023". A department that only opens or closes has none, and nor has any row on today's chart. One that closed in one division and reopened in another would have moved on the day that it reopened, though no invented company does that.

### People

- A career tells the whole story. A step names a line of the bridge only if the bridge on show counts it, and otherwise says "Not counted". Each aging that's counted has a step of its own, before a move or a redrawing on the same day.
- People can share a name, so the list and the career show the id that's in the CSV, and the list's search finds it.

### Layout and printing

- Choosing a bar or a reason's count goes to the start of its list, with the tabs just clear of the toolbar, in a window of any size. "See the causes" stops clear of the toolbar too.
- "Groups inside" and the table of redrawing show all their columns in a window that's 1024 pixels wide.
- A line that explains a † or a tag keeps its room while it isn't needed, so that nothing moves or changes size when it comes or goes.
- Every bar, line, tag and legend key prints without "Background graphics", and keeps its color in a high-contrast theme. A graph isn't cut between sheets.

## What's proved

These hold for any people, charts and selection, unless the page stops with a panic. The claims are in site/src, and rules/promises.stet is the file to read first.

- **The records make sense.** Nobody is in two departments on one day, and no move or exit changes an earlier day. A reorganization moves just what it names, and its chart is in force until the next.
- **Every bridge balances.** Its ends are counted from the records, and its lines and person-days equal a count made day by day. So do the counts for each reason, month and band of service.
- **Transfers cross the edge.** Someone who stays with the company, and has the selected service, is transferred or redrawn exactly when they come into the group or go out, and is counted once. Someone who never changed teams is never a transfer.
- **Each exit is on one line.** It's a departure exactly when its reason is ticked, and the ticked reasons add up to Departures. Ticking changes nothing else in a bridge, nor its apparent turnover.
- **The names match the counts.** The list has one row for each time that someone joins or leaves, with the right person, date and line. A career counts the same events.
- **Groups add up.** The divisions add up to the company in headcount, hires, exits and aging, and their transfers in equal their transfers out. So do the departments, and the teams.
- **"Groups inside" has the right groups,** each with its own bridge. Each coming or going that's found really happened, and if none is, they add up to the group in start, hires, departures and end.
- **Restating only redraws.** It leaves nobody redrawn, and changes none of the company's headcounts, joiners or leavers. The reorganizations' shares add up to the whole difference in each count, and one that left the group alone has none.
- **A rate is marked exactly when the base that it was given is small.** A dash never is.
- **Choosing a group selects it if the company has had it,** and otherwise selects the company.

The proofs take some definitions as given, so read these as part of the claims. `happens` and `is_across_edge` say what each line of the bridge means. The others are `Scope.headcount`, `Scope.counts` and the one-line checks that it calls, `Chart.allows`, `Chart.parent_if_open`, `History.ever_has`, and the tables of units and of bands.

## What's only tested

The proofs cover counts and records, and stop short of state.stet and the views. So these are only tested:

- The controls pass on the right selection, the address keeps it, and the page draws each count and mark in the right place.
- Rates are made from the right counts and base, and are rounded, compared and subtracted correctly. A reorganization that did touch a group gets the right share.
- The words are right in the headline, the trail, the tables, the CSV and careers. So are the headline's choice of division, and a career's order and uncounted steps.
- The list filters its rows, and starts with its first person.
- The total of "Groups inside" is given the selected group's bridge and stays last, and a row that moved twice has two lines.
- The sunburst and the list of reorganizations, which do their own counting, are right. An invented company has every kind of event, all inside its five years.
- The page follows its rules for layout and printing.

Most figures are compared with a slow daily roll call, which has its own calendar and draws its own charts (site/src/roll_call.tests). Page tests do that for six companies. busy_days.tests does it for small generated ones, in which events keep falling on the same day. Other tests interrupt drags, go Back, resize the window, tab through the controls and click at random. The two scripts in test/ drive Chromium from Node, since a page test can't print to a PDF or force colors.

A few things are checked as the page runs, and it panics if they fail. Months and bands have to be in range, an invented move, exit or reorganization has to be accepted, an exit has to have a reason, and a career's counted step has to match the record or a band's edge. Each new selection is checked against rule 9. Nonsense in the address gets a default first.

## Limits

- Stet's pages are experimental, and this one has only been tried in Chromium. It has no layout for paper.
- Escape doesn't abandon a thumb's drag.
- The headline and the summary can wrap during a drag, which moves what's below them.
- The page can scroll sideways in a window that's 320 pixels wide.

## The code

In site/src, rules/ does the counting, and invent/ makes the company. figures/ turns counts into shapes, rows and sentences, state.stet follows the address, and views/ draws. Spec functions and the roll call repeat some of the code's logic on purpose, so that one slip can't change both. Don't merge them with it, or the roll call's `tally` with its `listing`.

The page uses Stet's look, data_table, range_slider, combobox, tabs, dialog, tooltips and icons. Stet has no part for graphs, so those are drawn here. It leaves out tree_view, since the sunburst is the tree and the groups inside one need a table's columns. It leaves out shortcuts, since it has no commands beyond its controls.
