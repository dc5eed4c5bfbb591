# When a Word Changed

A web page that dates one word form replacing another, from dated quotations, in a way that a
prolific writer or a late copy can't fake. It's written in Stet, whose pages are experimental. It
has only been tried in Chromium.

    stet run --watch    # serves it at http://127.0.0.1:8080
    stet test           # runs the tests, some of them in Chromium
    stet prove          # proves the claims
    stet release        # writes the site to site/dist

## Using it

The page starts with three studies. Icelandic really went through these changes, but the
quotations, writers and dates are invented, and no speaker has checked the sentences. In
*maðr → maður*, an abbot and some late copies fool a naive count. *ek → eg* turns in a gap. In
*vér → við*, the leading region rests on one writer.

- **Zoom** by the buttons, the slider, a double click, a pinch, Ctrl-scroll or the + and − keys. The
  dots become words, and then sentences. Click one, or a row of the last table, to read it in full.
- **Zoom in to read** goes to the turning point, or to the median quotation if that isn't dated. If
  there's no sentence to read there, it goes on to the nearest quotations that have room for one.
  Each quotation is drawn once, at the middle of its years.
- **Read a year's share** and its band by pointing at the chart, or by typing the year under it.
- **By half-century** is a table of periods to print beside the chart. **Download table** saves it.
- **Try to fool it** by duplicating a writer, forging late copies or burning the turning years.
- **Use your own** takes CSV with the columns `form`, `writer`, `region` and `composed`, and
  optionally `copied`, `text`, `translation`, `manuscript` and `counts as`. The browser keeps one
  such study, of up to 10,000 quotations, 2,000 writers, 40 regions and 40 spellings, whatever their
  marks. At that size, measuring takes a second or two, or about six if the dates span centuries and
  each writer is in several regions. **Download CSV** gives an example. The page asks before a
  reload, a file or another tab's sheet would throw your quotations away, except as the known bugs
  say. The dialog's buttons stay in view while the rest of it scrolls, and if marks are wanting, so does a line that says so.

## How it reads a sheet

| | |
|-|-|
| A name | Writers, regions, shelfmarks, spellings and headings that differ only in case, extra spaces or invisible characters are the same. In a shelfmark, spaces don't matter at all, even in a writer who's typed as "Anonymous (AM132 fol.)". Elsewhere they do, so "á meðan" and "ámeðan" are two spellings. Spellings that differ in lower case are different, such as "ſem" and "sem", or "daß" and "dass", though in any other name those letters are the same. Each is shown as its first row has it, leaving aside rows marked neither. |
| An unnamed writer | One that's blank, "?", "unknown", "anon", "anon." or "anonymous". One manuscript's unnamed quotations are one writer, such as "Anonymous (AM 132 fol.)", for every rule, experiment and limit. Those whose `manuscript` is blank, "?" or "unknown" have none, and are one writer, "Anonymous". A named writer stays one writer across manuscripts. |
| An unplaced quotation | One whose region is blank, "?" or "unknown". It counts for the country and in no region, and not toward the 40. The regions' section says how many there are, after any experiments and leaving aside rows marked neither. Forgeries go in the study's regions, or are unplaced if it has none. |
| A date | `1350` or `1325-1375`, from 800 to 2100. `1325-75` is 1325-1375, with the two digits in the start's century. `14th century` and `14. öld` are 1300-1399. `c. 1350` is 1340-1360, cut to 800-2100, within which the year itself must lie. `c`, `ca`, `ca.` and `um` mean the same, with or without the space, and before a range of years they change nothing. Case doesn't matter, and anything else is refused, even `c. 14th century`. A blank `copied` means an original. |
| Showing a date | A century, a short range or a date with `c.` is shown and downloaded as typed, and the card adds its years. Every rule goes by those years. |
| A mark | Each spelling is marked older, newer or neither. Nothing is measured until all are marked, with at least one older and one newer. More than two come unmarked. Of just two, the one whose votes fall later comes marked newer, with late copies set aside. If either has only late copies, both come unmarked, under any setting. But if one has a side already, the other comes on the other side. Marks are kept with the study, stay with their spellings when the sheet is edited, and can be changed in the dialog. |
| `counts as` | It marks a spelling, and a blank there gives no mark. The download has it. A mark that's changed in the dialog overrules it, until that spelling's `counts as` is changed, or a sheet that marks it is opened as a file, or text is pasted whose first line has the words "counts as". |
| A side's name | Its spelling that the most writers in the sheet use, late copies included. A tie goes to the first in the Icelandic alphabet. The other spellings are listed under the headline. |
| Neither | Such a row is in the table as "Not counted", and in the download. The chart, the findings, the naive count and the experiments go on as if it were deleted. If it's from years that the chart doesn't reach, the table has it while the chart is zoomed out. |
| A fault | A line that isn't well-formed CSV, or has no form, a date that's refused, a copy before its composition, another word in `counts as`, or a second, different mark for its spelling. The dialog lists the first 20, and says how many more there are. Nothing is measured until all are mended. For a sound sheet, it says how many rows are unnamed and unplaced, and names the columns that it ignores. |
| A study kept before there were marks | It opens with the same newer form. If a `counts as` or `manuscript` column of its own would now get it refused, it opens without that column. |
| A study kept when ſ was s | Spellings that were taken as one open on the side that they shared. It opens even if that makes more than 40, but the dialog won't measure it again until there are at most 40. |

## How it measures

These are the page's rules. A scholar should check them first.

| | |
|-|-|
| A vote | Each writer has one, shared equally among their counted quotations. Each of those is spread evenly over its years of composition, up to the last in which it may have been copied. |
| A late copy | One that may have been made more than 50 years after the composition. It's set aside, unless the scholar chooses otherwise. If it's dated by the copy, it's spread over those years, from the first in which it may have been composed. |
| The two dates | The chart and the experiments go by those narrowed years too. Whether a quotation is a late copy or an original is judged from its dates as written, which are what's saved, downloaded and shown in full. The same range in both columns is an original, however long it is. |
| A gap | Any 25 years that hold fewer than two writers' votes, counted with no rounding. No setting changes those numbers. |
| A crowd | The writers' votes in the 25 years centered on a year, or two if that's fewer. Only years that the stretch takes in count, so one that takes in none of a gap has none of it in its crowds. |
| The curve | The newer form's share. Each year's tally is divided by its crowd, and then given a triangular taper of ±30 years, or 15 or 50. That's so for the country and each region, under every setting, and the best split uses the result too. The curve takes in 12 years of a gap, and never the far side. If those years would make it rise to 20%, 50% or 80% in a year in which it otherwise wouldn't, that stretch of the curve takes in none. |
| The band | A 95% Wilson interval, whose sample is A × A ÷ B. A is the writers' votes under the taper, each divided by its year's crowd, and B is the same with the square of the crowd. Where the evidence is even, that's the votes under the taper. |
| A full rise | It runs from a curve's first year below 20% to its last at 80% or more, if they come in that order. Where there is one, the turning point and the duration's ends are the best splits of those years alone. Otherwise they're those of the whole curve. That's so for the country, each region and each trial. |
| The turning point | Where the curve rises to half. If it does so more than once, it's the crossing that best splits the evidence. |
| Mixed | A curve that rises to half, even across a gap, but whose best split still lies at an end of the evidence. Its turning point isn't dated, and the page says that it crosses half both ways. Its duration, and whether it survives, go by that end. Among the trials it's "mostly newer" if that's the start, and "mostly older" if it's the finish. |
| The duration | From 20% to 80%. If an end is in a gap or outside the evidence, only bounds are given. |
| A level | Shares are compared with 20%, 50% and 80% to the nearest thousandth of a percent. |
| The leader | The region whose latest possible turning point is before every other's earliest. A mixed region is compared by the end that it lies at, but never leads. None leads unless some region's turning point is dated or in a gap. A region with no curve isn't compared. The page says so, and says if the lead is within the bands. |
| Surviving | Without any one writer, the turning point moves at most 10 years, the duration changes by at most 20, and the leader is the same. A finding of "no answer" has to stay one, and an undated turning point has to stay in the same gap, or on the same side of the evidence. If neither the country nor any region has a curve, there's no finding to test, and the answer is "Untested". A curve with an undated turning point is still tested. |

Those rules have limits.

- **A crowded period still pulls the date a few years toward itself.** A clean change in 1400 is
  dated 1396 if five times as many writers come after it, and 1394 if twenty times as many do. The
  band doesn't allow for that, and can miss the true year.
- **Far evidence can still hide a rise that isn't full.** If a curve starts above a level, or falls
  back below it, the best split can be at an end of the evidence, even when the curve rises just
  once. At half, the page calls that mixed. The duration is still worked out from that end, and
  another region can still lead one that's mixed.
- **An anonymous scribe of two manuscripts has two votes.**
- **A writer in a thin period counts for more** than one in a crowded period.
- **A silence of under 25 years isn't a gap,** so a turning point can be dated inside one.
- **A leader is still named when another region has no curve,** with a note, though that region may
  have been first.
- **Two identical rows are two quotations.** Repeating all of a writer's rows changes nothing, but
  repeating only some moves that writer's one vote toward those.
- **A contrived sheet can stall the page.** If leaving out each of hundreds of writers leaves
  exactly two votes in some 25 years, the slow, exact count runs for each. Such a sheet of 5,810
  rows froze it for nearly a minute.
- **The smoothing sets a short duration.** A change that happens overnight is said to take 11, 22 or
  36 years, at ±15, ±30 or ±50.
- **Thin early evidence counts as none.** With an ek every 15 years before 1400, and an eg in each
  year from then on, the curve starts in 1400, and the page says that it doesn't show the change.
- **A new study inherits the last one's marks.** After ek → eg, a sheet of eg and ég comes with eg
  marked newer and ég older.
- **A result that goes from mixed to "doesn't show" without one writer can still survive.**
- **A mixed region that starts high is listed first.**

Three bugs are known, and haven't been fixed.

- **A tab whose sheet was too large to keep can replace another tab's study without asking.**
- **A paste is taken for a whole sheet if its first line has the words "counts as".** So a row with
  those words in its translation undoes the marks that overruled the sheet's, and a whole sheet that
  starts with a blank line doesn't.
- **Forgeries are never composed after 2000,** though the list of experiments may give later years.

## The table by half-century

It has a row for each half-century, such as 1300–1349, from the first that has a counted quotation
to the last, and then "All". It's for the whole country, and counts just the quotations that the
curve does, in the same years, under the same settings and experiments. Zooming and smoothing don't
change it. If nothing is counted, the section says so, and has no table.

A range and a prolific writer count here as they do for the curve. Those two choices are the
page's own, so a scholar should check them before printing the table.

| | |
|-|-|
| A count | The quotations that have that form. A range is spread evenly over its years, so one of 1340–1359 is half in each of two periods, and once in "All". A count is shown to the nearest tenth, with no ".0", and as "<0.1" if that would hide it. So a column as shown may not add up to exactly its "All". |
| Share | The newer form's part of the period's votes, as a whole percent, with a half rounded up. There are no crowds and no taper, and it's given in a gap too. With a vote for each writer, it needn't be the ratio of the two counts: duplicating a writer raises the counts, and moves no share. With a vote for each quotation, it is that ratio. |
| An empty period | It shows 0, 0 and a dash. |
| Download table | The headings and rows as they're shown, as CSV. As in the other download, a form's name that a spreadsheet would run as a formula, such as "-ur", gets a ' before it. |

## What's proved

These hold for any list of quotations, provided that the measuring finishes. Rows marked neither are
taken out first. A writer here is a name, so an anonymous scribe of two manuscripts is two writers.
Most of the claims are in site/src/rules, and those that compare two sheets are in promises.stet.

- **Each quotation is counted once.** The parts of a range are never negative, lie within it, and
  add up to exactly one. The tally of all the years comes to exactly the number of counted
  quotations, or of their writers when those are weighted equally. Only a late copy can go
  uncounted.
- **It's counted only in years that both of its dates allow,** and its range loses no other years.
  A fire removes it just when it may have been composed or copied in the burned years.
- **The order of the quotations changes nothing:** no curve or finding, for the country or a region,
  and no finding without any one writer.
- **With writers weighted equally, duplicating one writer's quotations changes none of those
  either,** however many times all of theirs are repeated, and wherever the copies are put. That
  holds for an anonymous manuscript too, but gathering its rows under one writer is only tested.
- **Nor do late copies, while they're set aside,** in any number and anywhere. A region that has
  only late copies is listed, with no curve.
- **The gaps are exact.** The curve has a point for a year just when every 25 years around it hold
  at least two writers' votes, with no rounding. Each point is the years' tallies, divided by their
  crowds, under the taper. It takes in only as much of a gap as "How it measures" says.
- **Nothing is dated in a gap:** neither the turning point nor an end of the duration. In a dated
  year, the curve rises to its level (20%, 50% or 80%) from the year before.
- **A clean rise is dated.** That's a curve that's below the level in all its years up to some year,
  and at or above it from the next year on. If it rises across a gap instead, the page's range of
  years includes every year in which it could have done so.
- **The page always takes the best split** of the full rise, or of the whole curve if it has none:
  the place that best divides it into years below the level, and then years above. That's one year,
  or a range if it's in a gap or beyond the evidence. The range has exactly the years that split it
  best.
- **A full rise has the turning point and both ends of the duration within it,** each dated or in a
  gap, whatever evidence comes before or after.
- **A rise to half is never denied.** The turning point is dated, in a gap or mixed just when the
  curve rises to half somewhere, even across a gap. The headline for each is only tested.
- **What's inside a gap never makes the rise that's dated.** The share still rises in that year if
  nothing inside a gap is counted, even in a crowd.
- **No date is given where only one writer wrote.** Any 25 years around a dated turning point have
  counted quotations by at least two writers that may be from those years.
- **The duration** runs from the best split at 20% to the one at 80%. If either is a range of years,
  any bounds that it gives are the shortest and longest that those allow.
- **Each region is measured from its own quotations,** in the same way as the country.
- **Unplaced quotations make no region and change none,** and don't change the leader.
- **A region is named as the leader** just when at least two have a curve, some region's turning
  point is dated or in a gap, its own isn't mixed, and its latest possible year is before the
  earliest of every other that has a curve. The stated years are exactly that margin.
- **Every counted writer is left out once,** and the findings without them are those of the sheet
  with their rows deleted. A finding is marked as changed just when it passes the limits under
  "Surviving". So it's marked if the page finds an overtaking with a writer and none without them,
  or the other way round.
- **The answer is "It survives"** just when the country or a region has a curve, somebody was left
  out and no finding is marked. With no curve it's "Untested", and no writer's verdict is "Stands".
- **No experiments, tried or undone, take a study past 10,000 quotations,** not counting rows marked
  neither. Forging adds 200, even if nothing is placed.

It isn't proved that the curve rises in the year in which the language changed.

These are proved of the table by half-century, in rules/periods.stet and rules/proofs/periods.stet.

- **The table counts what the curve does.** Each count is exactly what the curve's tally has for
  that form in those years, when each quotation has a vote. "All" has each counted quotation once,
  and the periods add up to it exactly, before they're rounded for showing.
- **Its rows** are the half-centuries in order, from the first that a counted quotation may be from
  to the last. The table is missing just when nothing is counted. In a study of up to 10,000
  quotations, a row is empty just when no counted quotation may be from its years.
- **A share** is the nearest whole percent of the period's votes, with a half rounded up. The votes
  are first rounded to trillionths, in the newer form's favor, so a share a hair under a half may go
  up too. That it otherwise matches exact fractions is only tested.
- **No share or period changes** with the order of the rows, with late copies that are set aside, or,
  with writers weighted equally, when a writer's quotations are duplicated.

These are proved of a sheet that's been read, in site/src/studies.

- **"c." reaches just ten years each way,** within 800-2100, a century is just its hundred years, and
  a short range ends in the century in which it starts. Recognizing them in a cell is only tested.
- **No mark is guessed without evidence.** If neither of two spellings has been given a mark, they
  only come marked if each has a quotation that isn't a late copy. Which way round is only tested.
- **A sheet becomes a study** just when every spelling is marked, with at least one older and one
  newer. A side's name is one of its spellings, and none of the others has more writers. Counting
  those writers, and breaking a tie, are only tested.
- **Of a study's rows, just those marked neither are left out of the evidence.** It's only tested
  that the study gets every row of the sheet, each with its spelling's mark, and that the page shows
  what it would if the rows marked neither were deleted.

**Where the proofs stop.** The gaps are proved of exact votes. The curve is proved of votes that are
rounded to billionths, and again when they're divided by a crowd. That its share is close to the
exact one is only tested. The proofs of the measuring start from a list of quotations, so they don't
cover reading a sheet, and they end before anything is drawn.

## What's only tested

- That nothing panics or overflows, up to the largest sheet. Sums and indexes that aren't proved
  safe are checked at run time.
- How far a crowded period pulls the date.
- The band, the years that it allows, and whether a lead is within it.
- That a rise starts before it turns, and turns before it ends.
- Reading and writing CSV, listing its faults, matching names, telling what's unnamed or unplaced,
  which mark a spelling gets, and keeping a study in the browser.
- That respacing a shelfmark changes no writer, and so no finding, and that spellings that differ in
  lower case stay apart.
- That "Zoom in to read" ends on a sentence, on a chart that's at least 290 pixels wide.
- That a download gives the same study in another browser.
- Showing the table's counts to a tenth, that its download is what's shown, and that zooming and
  smoothing leave it alone. That it changes no curve or finding has no claim: they don't read it.
- Which years a fire is set in, that an experiment that fits is carried out, and that the page hands
  the right quotations and settings to the rules.
- Everything else that the page draws and says, and its controls. Ctrl-scroll has only been tried by
  hand.

## The code

| In site/src | |
|-|-|
| rules/ | The measuring, with no vars or views. Start at votes.stet and ledger.stet, for the gaps at census.stet, for the curve at crowds.stet, and for the table at periods.stet. Lemmas are in rules/proofs and repeats.stet. |
| studies/ | The invented studies, CSV, a catalogue's dates and names, and the marks on its spellings. |
| desk.stet, shelf.stet | The state: what's open, and what's saved. |
| chart/ | The zoomable chart. |
| panels/ | The rest of the page. |

The page uses Stet's look, data_table, gestures, range_slider, tabs, dialog, toasts, uploads and
icons. It leaves extra/zoomable, which magnifies a picture both ways, where this chart stretches
only its years and redraws itself with more detail. It leaves widgets/tooltips, since the readout
follows the pointer along a curve and not an element, and widgets/shortcuts, since gestures has the
chart's keys. It leaves extra/undo, since any experiment can be taken back, and not just the last.
The dialog's spellings are groups of radio buttons and not a data_table, since they're a form's fields,
with nothing to sort, search or page.
