# When a Word Changed

This web page dates the replacement of one word form by another, such as *ek* by *eg*, from dated
quotations. It draws the newer form's share year by year, and says when the change happened, how
long it took, which region led, and whether the result rests on any one writer. It's built so that a
prolific writer or a late copy can't fake a change. It has no server, and your quotations stay in
your browser.

## Running it

The page is written in Stet, whose pages are experimental, and it has only been tried in Chromium.

    stet run --watch    # serves it at http://127.0.0.1:8080
    stet test           # runs the tests, some of them in Chromium
    stet prove          # proves the claims
    stet release        # writes the site to site/dist

It starts with three studies. Icelandic really went through these changes, but the quotations,
writers and dates are invented, and no speaker has checked the sentences. In *maðr → maður*, an
abbot and some late copies fool a naive count. *ek → eg* turns in a gap in the evidence, and in
*vér → við* the leading region rests on one writer.

## Dating a change from your own quotations

Press **Use your own**, and paste a sheet with a row for each quotation. You can also open a CSV
file. Try this one.

```csv
form,writer,region,composed,copied
ek,Ari,North,1370,
ek,Björn,South,1378,
eg,Snorri,South,1380,1650
ek,Einar,North,c. 1385,
ek,Finnur,South,1390-95,
eg,Gunnar,North,1398,
ek,Helga,South,1402,
eg,Jón,North,1408,
eg,Oddur,South,1410-20,
eg,Páll,North,1422,
eg,Sturla,South,1430,
```

Under the sheet, the page asks which form each spelling is. Here it has guessed that *ek* is the
older and *eg* the newer, so just press **Measure them**. It gives this headline.

> eg overtook ek around 1401.

Snorri's early *eg* had no say, because it survives only in a copy from 1650. The findings under the
headline show how little ten writers can tell you. The band of uncertainty rules out no year, no
region clearly led, and the result is fragile, since leaving out a writer can change the duration.

From there you can look more closely.

- Zoom the chart with its buttons, its slider, a double click, a pinch, Ctrl-scroll or the + and −
  keys. The dots become words, and then sentences. Click one, or a row of the last table, to read it
  in full.
- Point at the chart, or type a year under it, to read that year's share and band.
- Under **Try to fool it**, duplicate a writer, forge late copies or burn the turning years.
- **By half-century** is a table to print beside the chart, and **Download table** saves it.
- **Download CSV** saves the open study, so it also gives you a longer example of a sheet.

## What's proved

The terms here are defined under [The rules](#the-rules). The proofs hold for any list of
quotations, provided that the measuring finishes. Rows marked neither are taken out first, and a
writer is just a name.

**Counting**

- Each quotation is counted once. The parts of a range are never negative, lie within it, and add up
  to exactly one. All the years together come to exactly the number of counted quotations, or of
  their writers when those are weighted equally. Only a late copy can go uncounted.
- A quotation is counted only in years that both of its dates allow, and its range loses no others.
- Reordering the quotations changes no curve or finding, for the country, for a region or without
  any one writer.
- With writers weighted equally, duplicating all of one writer's quotations changes none of those
  either, however often they're repeated and wherever the copies are put.
- Late copies that are set aside change none of them, in any number and anywhere. A region that has
  only late copies is listed, with no curve.

**The curve and its dates**

- The gaps are exact, and the curve has a point for just the years that are in none. Each point
  follows the rules for crowds, for the taper, and for how much of a gap is taken in.
- Neither the turning point nor an end of the duration is ever dated in a gap. In a dated year, the
  curve rises to its level from the year before, and would still do so if nothing inside a gap were
  counted, even in a crowd.
- No date is given where only one writer wrote. Any 25 years around a dated turning point have
  counted quotations by at least two writers that may be from those years.
- A curve that's below a level up to some year, and at or above it from the next year on, is dated
  in that next year. If it rises across a gap instead, the page's range includes every year in which
  it could have done so.
- The page always takes the best split. Where that's a range, because it's in a gap or beyond the
  evidence, the range has exactly the years that split the curve best.
- A full rise has the turning point and both ends of the duration within it, each dated or in a gap,
  whatever evidence comes before or after.
- A rise to half is never denied. The turning point is dated, in a gap or mixed just when the curve
  rises to half somewhere, even across a gap.
- Any bounds that are given for the duration are the shortest and longest that its two ends allow.

**Regions, trials and experiments**

- Each region is measured from its own quotations, in the same way as the country. Unplaced
  quotations make no region, change none, and don't change the leader.
- A region is named as the leader just when the rule for leading says so, and the stated years are
  exactly its margin.
- Every counted writer is left out once, and the findings without them are those of the sheet with
  their rows deleted. A finding is shown as changed just when it breaks the rule for surviving. That
  includes finding an overtaking with a writer and none without them, or the other way round.
- The answer is "It survives" just when there's a curve, somebody was left out and no finding
  changed. With no curve it's "Untested", and no writer's verdict is "Stands".
- A fire removes just the quotations that its rule says, and forging adds its full number even if
  nothing is placed. No experiments, tried or undone, take a study past its limit.

**The table by half-century**

- Each count is exactly what the curve's tally has for that form in those years, when each quotation
  has a vote. "All" has each counted quotation once, and the periods add up to it exactly, before
  they're rounded for showing.
- The table has just the rows that its rule gives, and is missing just when nothing is counted. In a
  study of up to 10,000 quotations, a row is empty just when no counted quotation may be from its
  years.
- A share is rounded as its rule says. The votes are first rounded to trillionths, in the newer
  form's favor, so a share that's a hair under a half may go up too.
- No share or period changes with the order of the rows, with late copies that are set aside, or,
  with writers weighted equally, when a writer's quotations are duplicated.

**A sheet, once it's been read**

- A date with "c.", a century and a short range each stand for just the years that their rules give.
- If neither of two spellings has been given a mark, they only come marked if each has a quotation
  that isn't a late copy.
- A sheet becomes a study just when it has the marks that it needs. A side's name is one of its
  spellings, and none of the others has more writers.
- Of a study's rows, just those whose spelling is marked neither are left out of the evidence.

It isn't proved that the curve rises in the year in which the language changed. The gaps are proved
of exact votes, but the curve is proved of votes that are rounded to billionths, and again when
they're divided by a crowd. The proofs of the measuring start from a list of quotations, and end
before anything is drawn.

## What's only tested

- Tests check that nothing panics or overflows, up to the largest sheet. Sums and indexes that
  aren't proved safe are checked at run time.
- They check that the curve's share is close to the exact one, that the table's matches exact
  fractions, and how far a crowded period pulls the date.
- They check the band, the years that it allows, and whether a lead is within it. They also check
  that a rise starts before it turns, and turns before it ends.
- Reading and writing CSV is only tested. That includes listing its faults, recognizing a date,
  matching names and spellings, telling what's unnamed or unplaced, and gathering an anonymous
  manuscript's rows under one writer, however its shelfmark is spaced.
- Which mark a spelling gets is only tested, and so are counting a spelling's writers and breaking a
  tie for a side's name.
- It's only tested that a study gets every row of its sheet, each with its spelling's mark, and that
  the page shows what it would if the rows marked neither were deleted.
- Keeping a study in the browser is only tested, and so is getting the same study from its download
  in another browser.
- Tests check the table's counts as they're shown, its download, and that zooming and smoothing
  leave it alone. No claim says that the table changes no curve or finding, but they don't read it.
- Tests check which years a fire is set in, that an experiment that fits is carried out, and that
  the page hands the right quotations and settings to the rules.
- Everything else that the page draws and says is only tested, including each headline, the example
  above, and that "Zoom in to read" ends on a sentence if the chart is at least 290 pixels wide.
  Ctrl-scroll has only been tried by hand.

## The rules

The rules for measuring are the page's own, so a scholar should check them before quoting a result.

### Reading a sheet

**Columns.** A sheet needs the columns `form`, `writer`, `region` and `composed`. It may also have
`copied`, `text`, `translation`, `manuscript` and `counts as`. The dialog names any others, and
ignores them.

**Size.** A sheet can have up to 10,000 quotations, 2,000 writers, 40 regions and 40 spellings,
whatever their marks. At that size, measuring takes a second or two, or about six if the dates span
centuries and each writer is in several regions.

**Names.** Writers, regions, shelfmarks, spellings and headings are the same if they differ only in
case, extra spaces or invisible characters. In a shelfmark, spaces don't matter at all, even in a
writer who's typed as "Anonymous (AM132 fol.)". Elsewhere they do, so "á meðan" and "ámeðan" are two
spellings. Spellings that differ in lower case are different, such as "ſem" and "sem", or "daß" and
"dass", though in any other name those letters are the same. Each name is shown as its first row has
it, leaving aside rows marked neither.

**Unnamed writers.** A writer that's blank, "?", "unknown", "anon", "anon." or "anonymous" is
unnamed. One manuscript's unnamed quotations are one writer, such as "Anonymous (AM 132 fol.)", for
every rule, experiment and limit. Those whose `manuscript` is blank, "?" or "unknown" have none, and
are one writer, "Anonymous". A named writer stays one writer across manuscripts.

**Unplaced quotations.** A quotation whose region is blank, "?" or "unknown" is unplaced. It counts
for the country and in no region, so not toward the limit on regions. The regions' section says how
many there are, after any experiments and leaving aside rows marked neither.

**Dates.** A date is a year or a range, such as `1350` or `1325-1375`, from 800 to 2100. `1325-75`
is 1325–1375, with the two digits in the start's century. `14th century` and `14. öld` are
1300–1399. `c. 1350` is 1340–1360, cut to 800–2100, within which the year itself must lie. `c`,
`ca`, `ca.` and `um` mean the same as `c.`, with or without the space, and before a range of years
they change nothing. Case doesn't matter, and anything else is refused, even `c. 14th century`. A
blank `copied` means an original.

A century, a short range or a date with `c.` is shown and downloaded as it was typed, and the
quotation's card adds its years. Every rule goes by those years.

**Faults.** A line is faulty if it isn't well-formed CSV, or has no form, a date that's refused, a
copy before its composition, an unknown word under `counts as`, or a second, different mark for its
spelling. The dialog lists the first 20 faults and says how many more there are, and nothing is
measured until all are mended. For a sound sheet, it says how many rows are unnamed and unplaced.

### Marking the spellings

**Marks.** Each spelling is marked older, newer or neither. Nothing is measured until all are
marked, with at least one older and one newer. The dialog's buttons stay in view while the rest of
it scrolls, and if marks are wanting, so does a line that says so. Marks are kept with the study,
stay with their spellings when the sheet is edited, and can be changed in the dialog.

**Guessing.** The page guesses no marks for more than two spellings. Of just two, the one whose
votes fall later comes marked newer, with late copies set aside, and in a tie it's the later by
character codes. If either has only late copies, both come unmarked, under any setting. But if one
has a side already, the other comes on the other side.

**Marks in the sheet.** A row's `counts as` marks its spelling, and a blank there gives no mark. The
download has this column. A mark that's changed in the dialog overrules the sheet's. That lasts
until the spelling's `counts as` is changed, or a sheet that marks it is opened as a file, or you
paste text whose first line has the words "counts as".

**A side's name.** Each side is named by its spelling that the most writers in the sheet use, late
copies included. A tie goes to the first in the Icelandic alphabet. The other spellings are listed
under the headline.

**Neither.** A row marked neither is in the download, and in the table of quotations as "Not
counted". The chart, the findings, the naive count and the experiments go on as if it were deleted.
If it's from years that the chart doesn't reach, the table has it while the chart is zoomed out.

### Keeping a study

The browser keeps one study of your own. The page asks before a reload or a file would throw your
quotations away. It also asks before yours replace a sheet that another tab kept while you were
editing, except in the first of the [known bugs](#known-limits).

A study that was kept before there were marks opens with the same newer form. If a `counts as` or
`manuscript` column of its own would now get it refused, it opens without that column.

In a study that was kept when ſ was s, spellings that were taken as one open on the side that they
shared. It opens even if that makes too many spellings, but the dialog won't measure it again until
it's within the limit.

### Drawing the curve

**Votes.** Each writer has one vote, which is shared equally among their counted quotations, unless
you choose a vote for each quotation. Each quotation is spread evenly over its years of composition,
up to the last in which it may have been copied.

**Late copies.** A copy is late if it may have been made more than 50 years after the composition.
It's set aside, unless you choose otherwise. If it's dated by the copy, it's spread over those
years, from the first in which it may have been composed.

The chart and the experiments go by those narrowed years too. Whether a quotation is a late copy or
an original is judged from its dates as written, which are what's saved, downloaded and shown in
full. The same range in both columns is an original, however long it is.

**Gaps.** A gap is any 25 years that hold fewer than two writers' votes, counted with no rounding.
No setting changes those numbers.

**Crowds.** A year's crowd is the writers' votes in the 25 years centered on it, or two if that's
fewer. Only years that its stretch of the curve takes in count, so a stretch that takes in none of a
gap has none of it in its crowds.

**The curve.** The curve is the newer form's share. Each year's tally is divided by its crowd, and
then given a triangular taper of ±30 years, or 15 or 50 if you choose. That's so for the country and
each region, under every setting. A stretch of the curve takes in 12 years of a gap, and never the
far side. If those years would make it rise to 20%, 50% or 80% in a year in which it otherwise
wouldn't, it takes in none.

**The band.** The band is a 95% Wilson interval, whose sample is A × A ÷ B. A is the writers' votes
under the taper, each divided by its year's crowd, and B is the same with the square of the crowd.
Where the evidence is even, the sample is just the votes under the taper.

**Dots.** Each quotation is drawn once, at the middle of its years. "Zoom in to read" goes to the
turning point, or to the median quotation if that isn't dated. If there's no sentence to read there,
it goes on to the nearest quotations that have room for one.

### Finding the answers

**Levels.** The three levels are 20%, 50% and 80%. Shares are compared with them to the nearest
thousandth of a percent.

**The best split.** A curve may cross a level more than once. The page takes the place that best
divides it into years below the level and then years above, with each year weighted as it is in the
curve. A full rise runs from a curve's first year below 20% to its last at 80% or more, if they come
in that order. Where there is one, only those years are split, and otherwise the whole curve is.
That's so for the country, each region and each trial without a writer.

**The turning point** is the best split at 50%. It's mixed if the curve rises to half, even across a
gap, but its best split still lies at an end of the evidence. Then it isn't dated, and the page says
that the curve crosses half both ways. Its duration, and whether it survives, go by that end. Among
the trials it's "mostly newer" if that end is the start, and "mostly older" if it's the finish.

**The duration** runs from the best split at 20% to the one at 80%. If either is in a gap or outside
the evidence, only bounds are given.

**Leading.** A region leads if its latest possible turning point is before the earliest of every
other that has a curve. A mixed region is compared by the end that it lies at, but never leads. None
leads unless at least two have a curve, and some region's turning point is dated or in a gap. The
page says if a region wasn't compared for want of a curve, and if the lead is within the bands.

**Surviving.** The result survives if, without any one writer, the turning point moves at most 10
years, the duration changes by at most 20, and the leader is the same. A finding of "no answer" has
to stay one, and an undated turning point has to stay in the same gap, or on the same side of the
evidence. If neither the country nor any region has a curve, there's no finding to test, and the
answer is "Untested". A curve with an undated turning point is still tested.

**Experiments.** A fire removes each quotation that may have been composed or copied in the burned
years. Forging adds 200 late copies, which go in the study's regions, or are unplaced if it has
none. No experiment may take a study past 10,000 quotations, not counting rows marked neither.

### The table by half-century

The table has a row for each half-century, such as 1300–1349, from the first that a counted
quotation may be from to the last, and then "All". It's for the whole country, and counts just the
quotations that the curve does, in the same years, under the same settings and experiments. Zooming
and smoothing don't change it. If nothing is counted, the section says so, and has no table. Check
that its treatment of ranges and prolific writers suits you before you print it.

**Counts.** A count is of the quotations that have that form, so one of 1340–1359 is half in each of
two periods, and once in "All". It's shown to the nearest tenth, with no ".0", and as "<0.1" if that
would hide it. So a column as shown may not add up to exactly its "All".

**Shares.** A share is the newer form's part of the period's votes, as a whole percent, with a half
rounded up. There are no crowds and no taper, and it's given in a gap too. With a vote for each
quotation, it's the ratio that the two counts give. With a vote for each writer it needn't be, since
duplicating a writer raises the counts and moves no share. An empty period shows 0, 0 and a dash.

**The download** has the headings and rows as they're shown, as CSV. In both downloads, a cell that
a spreadsheet would run as a formula, such as "-ur", gets a ' before it.

## Known limits

These follow from the rules.

- **A crowded period still pulls the date a few years toward itself.** A clean change in 1400 is
  dated 1396 if five times as many writers come after it, and 1394 if twenty times as many do. The
  band doesn't allow for that, and can miss the true year.
- **The smoothing sets a short duration.** A change that happens overnight is said to take 11, 22 or
  36 years, at ±15, ±30 or ±50.
- **Thin early evidence counts as none.** With an *ek* every 15 years before 1400, and an *eg* in
  each year from then on, the curve starts in 1400, and the page says that it doesn't show the
  change.
- **Far evidence can still hide a rise that isn't full.** If a curve starts above a level, or falls
  back below it, the best split can be at an end of the evidence, even when the curve rises just
  once.
- **A silence of under 25 years isn't a gap,** so a turning point can be dated inside one.
- **A writer in a thin period counts for more** than one in a crowded period.
- **An anonymous scribe of two manuscripts has two votes.**
- **Two identical rows are two quotations.** Repeating only some of a writer's rows moves that
  writer's one vote toward those.
- **A leader is still named when another region has no curve,** though that region may have been
  first.
- **A new study inherits the last one's marks.** After *ek → eg*, a sheet of *eg* and *ég* comes
  with *eg* marked newer and *ég* older, so check the marks before you measure.
- **A contrived sheet can stall the page.** If leaving out each of hundreds of writers leaves
  exactly two votes in some 25 years, the slow, exact count runs for each. Such a sheet of 5,810
  rows froze it for nearly a minute.

The owner has decided that these three stand as they are.

- A region can lead a mixed one that passed half earlier.
- A result that goes from mixed to "doesn't show" without one writer can survive.
- A mixed region that starts high is listed first among the regions.

These three are bugs, and haven't been fixed.

- **A tab whose sheet was too large to keep can replace another tab's study without asking.** It
  doesn't see what the other tab has kept since.
- **A paste is judged only by its first line.** Pasting one row that happens to have the words
  "counts as" undoes the marks that overruled the sheet's. Pasting a whole sheet that starts with a
  blank line leaves them overruling it.
- **Forgeries are never composed after 2000.** In a later study, the list of experiments gives years
  that the forged rows don't have.

## The code

Everything is in site/src.

- **rules/** does the measuring, and has no vars or views. Start at votes.stet and ledger.stet. The
  gaps start at census.stet, the curve at crowds.stet, the dates at crossing.stet and the table at
  periods.stet. Most claims are beside their code, those that compare two sheets are in
  promises.stet, and the lemmas are in proofs/ and repeats.stet.
- **studies/** invents the three studies, and turns a sheet into a study. sheet.stet reads the rows,
  decisions.stet and marking.stet mark their spellings, and study.stet holds the result.
  older_studies.stet opens what earlier versions of the page kept.
- **desk.stet, shelf.stet and draft.stet** hold the state: what's open, what the browser keeps, and
  what's in the dialog.
- **chart/** is the zoomable chart, and **panels/** is the rest of the page.
- The tests share rules/helpers.tests, which builds quotations, and panels/pasting.tests, which
  writes them as sheets and brings them into the page.

The page uses Stet's look, data_table, gestures, range_slider, tabs, dialog, toasts, uploads and
icons. It leaves extra/zoomable, which magnifies a picture both ways, where this chart stretches
only its years and redraws itself with more detail. It leaves widgets/tooltips, since the readout
follows the pointer along a curve and not an element, and widgets/shortcuts, since gestures has the
chart's keys. It leaves extra/undo, since any experiment can be taken back, and not just the last.
The dialog's spellings are groups of radio buttons and not a data_table, since they're a form's
fields, with nothing to sort, search or page.
