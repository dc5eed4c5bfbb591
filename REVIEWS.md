# Reviews

Of the bugs below, the first review's 1 and 3 and the second's 1, 3 and 4 have since been fixed.

## 2027-01-09, at af9c987

I drove the built page in Chromium, and found four bugs.

I compared it with a model written from README.md, on about 260 random catalogues under 792 choices
of settings. The turning point, the duration's ends, the leader, a year's share and band, a trial
without a writer and the table all agreed, apart from a count's last digit (see the end). The model
takes the best split for every curve, as the page does, so it can't see bug 1. Downloads matched the
screen, and read back the same. I also tried odd quotes and separators, a sheet pasted twice, the
years 800 and 2100, repeating and undoing experiments, two tabs, full storage and a phone's width.
Nothing panicked. The slowest sheet, of 10,000 rows, took 7 seconds. I couldn't reproduce the stall
that README.md describes.

Below, the plain sheet has one ek in each year of 1300-1399, and one eg in each of 1400-1499. Every
row is an original from region N, by a writer of its own, unless it says otherwise. The settings are
the defaults, ek is marked older and eg newer.

### Bugs, worst first

**1. A few writers far from the change can hide it, stretch its duration or change the leader.**

- Input: the plain sheet, plus 12 eg of "12th century" and 12 eg of "13th century".
- Right: 1400, and 22 years. The page's own curve rises to 20%, 50% and 80% just once each, in 1389,
  1400 and 1411, and stays there. README.md puts the turning point "where the curve rises to half",
  and gives only bounds for a duration whose end is in a gap or outside the evidence.
- Did: "This evidence doesn't show eg overtaking ek", above a chart that shows just that. The turning
  point is "Not dated. It isn't seen after the evidence begins, in 1116." The duration is "At least
  295 years", and the result "survives".

These go wrong too.

| Input | Right | Did |
|-|-|-|
| The plain sheet, plus two eg of 1225 and two of 1250 | 22 years | "At least 186 years", from 20% "by 1225", though the share is 0% in 1340. It's called fragile. |
| The plain sheet, plus 12 ek of "18th century" and 12 of "19th century" | 1400, and 22 years | Not dated, and "At least 495 years", to 80% "not by 1883", though the share is 100% in 1450. It "survives". |
| N and S each have a row a year in 1300-1499, with eg from 1380 in N and from 1440 in S. S also has the 24 early eg above. | N led by 60 years, as it does without those 24 | S "turned at least 264 years before the next, though that's within the uncertainty". It "survives". |
| The same two regions, but both start with eg and go over to ek, N in 1390 and S in 1400 | No leader, since both have only eg from the start, and neither curve ever rises | S "turned at least 198 years before the next". It's called fragile. |

**2. A tab whose sheet was too large to keep replaces another tab's study without asking.**

- Input: open two tabs. In the first, measure a sheet that the browser has no room for. Mine had
  8,000 rows with 700 characters of text each. Reopen its dialog and start editing. In the second,
  measure a small study of vér and við, which is kept. In the first, put in a sheet that fits, and
  press "Measure them".
- Right: "Another tab has changed your quotations. Replace them with these?" The same steps ask that
  if the first sheet was small, and README.md says that the page asks before another tab's sheet
  throws yours away.
- Did: asked nothing. The first tab never showed the vér study, which is now gone from the browser
  and from the second tab.

**3. Spellings that differ by ſ and s, or by ß and ss, are taken as one.**

- Input: the plain sheet, with "ſem" for ek and "sem" for eg. Or with "daß" and "dass".
- Right: two spellings, and a turning point of 1400. README.md merges only those that differ in
  case, spacing or invisible characters. These are all lower case, and a transcription of a
  manuscript often keeps its long s.
- Did: refused it, with "Every row has the same form, and a change needs two."
- With a third spelling there's no warning. Take one "ſva" of 1300, then "sva" in each year of
  1301-1399 and "svo" in each of 1400-1499. The headline is "svo overtook ſva", though 99 writers in
  100 have "sva". No other spelling is listed, and "Download CSV" rewrites "sva" as "ſva".

**4. Forgeries in a study from after 2000 aren't from the years that the page says.**

- Input: three ek in each year of 2001-2012, and three eg in each of 2013-2026. Press "Forge 200
  late copies".
- Right: the list of experiments and the forged rows give the same years.
- Did: the list says "Forged texts of 2001–2007", but the forged rows were composed in 2000.

### For the owner to decide

README.md allows each of these, and I saw each happen.

- **The next study inherits the last one's marks.** Measure ek → eg, and then replace it with a file
  of eg → ég. It comes marked "eg newer, ég older", ready to measure, and gives "This evidence
  doesn't show eg overtaking ég". Only the radio buttons show why.
- **A crowded period moves the date outside its own band.** With one ek a year in 1320-1399 and
  twenty eg a year in 1400-1479, it's 1394, "The band allows 1389 to 1397", and it "survives".
- **A turning point is dated inside a silence of 24 years.** With two ek a year in 1300-1389 and two
  eg a year in 1414-1499, it's 1402, and "The band allows 1398 to 1406". Nothing was written in any
  of those years. It's called fragile.
- **A leader is named, and "survives", while a thin region had the newer form first.** With an eg in
  V every 15 years from 1200, N still leads. The page does say that V wasn't compared.
- **One anonymous scribe can date a change alone.** Six unnamed rows from six manuscripts, eight
  years apart from 1380, with three ek and then three eg, give "around 1400".
- **"óþekkt" is a region, and can lead.** Only "?" and the English "unknown" mean unplaced.
- **A year and month is read as a range.** "1905-12" is 1905–1912, with no warning.
- **A count of exactly 0.25 can show as 0.2 or 0.3.** An ek of 1349-1360 and one of 1349-1354 give
  0.2 in 1300–1349. One of 1339-1350 and one of 1345-1350 give 0.3 in 1350–1399. Shares round a half
  up, but README.md doesn't say that counts do.

## 2027-01-09, at 040d53f

I drove the built page in Chromium, looking where the review above didn't, and found four more
bugs. The code hasn't changed since that review, so its four still stand. Its first also shows on
the opening study: choose "Date by composition" and forge 200 late copies. The curve rises to half
once, around 1370, and the page says that it "doesn't show maður overtaking maðr".

I tried the suggested marks, pasting from the clipboard, dropping files, and going Back to a tab
after another had saved. I zoomed by keys, slider, pinch and Ctrl-scroll, clicked labels, played the
map, and searched, filtered and paged the tables. I opened files with a byte-order mark, in other
encodings, with blank lines and with verse. Fourteen random sheets full of quotes, line breaks and
formula signs read back the same from their downloads. Five sheets of about 9,000 rows, four of them
with thin years throughout, were each measured in about two seconds or less. Nothing panicked.

The plain sheet and the defaults are as above.

### Bugs, worst first

**1. If one form survives only in late copies, the two spellings can come marked backward.**

- Input: choose "Date by composition". Bring in the plain sheet with every ek copied in 1650, and
  press "Measure them" without touching the marks.
- Right: eg comes marked newer, and "eg overtook ek around 1400". README.md says that the spelling
  whose votes fall later comes marked newer. Under this setting every row votes, and every eg was
  composed after every ek.
- Did: marked ek newer and eg older, with no warning, and said "This evidence doesn't show ek
  overtaking eg". Swapping the marks by hand gives 1400.
- The marks are the same if every row was copied in 1650, or if the sheet is brought in under "Set
  aside". In a window of 1366 by 700, or 390 by 800, they're out of sight below "Measure them".

**2. Pasting a row that has the words "counts as" undoes a mark that the scholar changed.**

- Input: the plain sheet, with the columns `counts as` and `translation`, plus an "e." in each year
  of 1360-1399 that the sheet marks newer. In the dialog, mark "e." neither, and measure it: 1400.
  Reopen the dialog, paste `eg,Q,N,1450,,I say that it counts as theft` at the end, and measure again.
- Right: "e." is still neither, and it's 1400, as it is with "I say that it is theft". README.md
  says that a changed mark holds until that spelling's `counts as` is changed, or a sheet is opened
  or pasted in with its headings. This row has no headings, and isn't an "e.".
- Did: put "e." back to newer, with no warning, and said "eg overtook ek around 1380".
- The reverse goes wrong too. Paste the whole sheet over itself, headings and all, with a blank line
  first. The sheet is read, but "e." stays neither. Without the blank line it goes back to newer.

**3. "Zoom in to read" shows no quotations when a catalogue is dated by ranges.**

- Input: 20 ek of 1350-1374, 20 ek of 1375-1399, 20 eg of 1400-1424 and 20 eg of 1425-1449, each
  with a text. Press "Zoom in to read".
- Right: some quotations to read. SPEC.md has the chart "resolving into the quotations themselves as
  the scholar zooms in", and the page says that 40 of the 80 may be from the years that it shows.
- Did: went to 1395–1405, and drew the curve with no dot, word or sentence.
- There's nothing to read either with 40 ek of "14th century" and 40 eg of "15th century", or with
  200 ek of "c. 1390" and 200 eg of "c. 1410".

**4. Shelfmarks that differ only by a space are different writers.**

- Input: 30 unnamed rows, one in each year of 1385-1414, with ek before 1400 and eg from then on.
  Their manuscripts are "AM 132 fol.", "AM132 fol.", "AM 132fol." and "AM132fol." in turn.
- Right: one writer, and too little evidence, as when all are "AM 132 fol.". README.md says that
  shelfmarks that differ only in spacing are the same.
- Did: found four writers, and said "eg overtook ek around 1400" from one manuscript. It's called
  fragile. If only extra spaces were meant to be ignored, it's README.md that's wrong.

### For the owner to decide

I saw each of these happen, and neither SPEC.md nor README.md rules it out.

- **Thin early evidence is treated as none, and the headline denies the change.** Take an ek every
  15 years in 1100-1385, and an eg in each year of 1400-1499. The table by half-century goes from 0%
  to 100%. The page says "This evidence doesn't show eg overtaking ek", that the evidence begins in
  1400, and "It survives".
- **A short duration is the smoothing's, and not the change's.** The plain sheet changes overnight.
  It "took" 11, 22 or 36 years, at ±15, ±30 or ±50. README.md's limits don't mention that.
- **A study of late copies is given the wrong reason.** With every row of the plain sheet copied in
  1700, the turning point says "There are too few writers, too far apart". There are 200, a year
  apart, and no finding says that they were set aside.
- **Of two files dropped together, only the last is read.** Files of 100 and 70 rows gave "Found 70
  quotations", and nothing about the other file.
