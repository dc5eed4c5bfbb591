# Reviews

## 2027-01-09, at af9c987

I drove the built page in Chromium, and found four bugs.

I compared it with a model written from README.md, on about 260 random catalogues under 792 choices
of settings. The turning point, the duration's ends, the leader, a year's share and band, a trial
without a writer and the table all agreed, apart from a count's last digit (see the end). The model
takes the best split for every curve, as the page does, so it can't see bug 1. Downloads matched the
screen, and read back the same. I also tried odd quotes and separators, a sheet pasted twice, the
years 800 and 2100, repeating and undoing experiments, two tabs, full storage and a phone's width.
Nothing panicked. The slowest sheet, of 10,000 rows, took 7 seconds. I couldn't reproduce the stall
that README.md describes.

Below, the plain sheet has one ek in each year of 1300-1399, and one eg in each of 1400-1499. Every
row is an original from region N, by a writer of its own, unless it says otherwise. The settings are
the defaults, ek is marked older and eg newer.

### Bugs, worst first

**1. A few writers far from the change can hide it, stretch its duration or change the leader.**

- Input: the plain sheet, plus 12 eg of "12th century" and 12 eg of "13th century".
- Right: 1400, and 22 years. The page's own curve rises to 20%, 50% and 80% just once each, in 1389,
  1400 and 1411, and stays there. README.md puts the turning point "where the curve rises to half",
  and gives only bounds for a duration whose end is in a gap or outside the evidence.
- Did: "This evidence doesn't show eg overtaking ek", above a chart that shows just that. The turning
  point is "Not dated. It isn't seen after the evidence begins, in 1116." The duration is "At least
  295 years", and the result "survives".

These go wrong too.

| Input | Right | Did |
|-|-|-|
| The plain sheet, plus two eg of 1225 and two of 1250 | 22 years | "At least 186 years", from 20% "by 1225", though the share is 0% in 1340. It's called fragile. |
| The plain sheet, plus 12 ek of "18th century" and 12 of "19th century" | 1400, and 22 years | Not dated, and "At least 495 years", to 80% "not by 1883", though the share is 100% in 1450. It "survives". |
| N and S each have a row a year in 1300-1499, with eg from 1380 in N and from 1440 in S. S also has the 24 early eg above. | N led by 60 years, as it does without those 24 | S "turned at least 264 years before the next, though that's within the uncertainty". It "survives". |
| The same two regions, but both start with eg and go over to ek, N in 1390 and S in 1400 | No leader, since both have only eg from the start, and neither curve ever rises | S "turned at least 198 years before the next". It's called fragile. |

**2. A tab whose sheet was too large to keep replaces another tab's study without asking.**

- Input: open two tabs. In the first, measure a sheet that the browser has no room for. Mine had
  8,000 rows with 700 characters of text each. Reopen its dialog and start editing. In the second,
  measure a small study of vér and við, which is kept. In the first, put in a sheet that fits, and
  press "Measure them".
- Right: "Another tab has changed your quotations. Replace them with these?" The same steps ask that
  if the first sheet was small, and README.md says that the page asks before another tab's sheet
  throws yours away.
- Did: asked nothing. The first tab never showed the vér study, which is now gone from the browser
  and from the second tab.

**3. Spellings that differ by ſ and s, or by ß and ss, are taken as one.**

- Input: the plain sheet, with "ſem" for ek and "sem" for eg. Or with "daß" and "dass".
- Right: two spellings, and a turning point of 1400. README.md merges only those that differ in
  case, spacing or invisible characters. These are all lower case, and a transcription of a
  manuscript often keeps its long s.
- Did: refused it, with "Every row has the same form, and a change needs two."
- With a third spelling there's no warning. Take one "ſva" of 1300, then "sva" in each year of
  1301-1399 and "svo" in each of 1400-1499. The headline is "svo overtook ſva", though 99 writers in
  100 have "sva". No other spelling is listed, and "Download CSV" rewrites "sva" as "ſva".

**4. Forgeries in a study from after 2000 aren't from the years that the page says.**

- Input: three ek in each year of 2001-2012, and three eg in each of 2013-2026. Press "Forge 200
  late copies".
- Right: the list of experiments and the forged rows give the same years.
- Did: the list says "Forged texts of 2001–2007", but the forged rows were composed in 2000.

### For the owner to decide

README.md allows each of these, and I saw each happen.

- **The next study inherits the last one's marks.** Measure ek → eg, and then replace it with a file
  of eg → ég. It comes marked "eg newer, ég older", ready to measure, and gives "This evidence
  doesn't show eg overtaking ég". Only the radio buttons show why.
- **A crowded period moves the date outside its own band.** With one ek a year in 1320-1399 and
  twenty eg a year in 1400-1479, it's 1394, "The band allows 1389 to 1397", and it "survives".
- **A turning point is dated inside a silence of 24 years.** With two ek a year in 1300-1389 and two
  eg a year in 1414-1499, it's 1402, and "The band allows 1398 to 1406". Nothing was written in any
  of those years. It's called fragile.
- **A leader is named, and "survives", while a thin region had the newer form first.** With an eg in
  V every 15 years from 1200, N still leads. The page does say that V wasn't compared.
- **One anonymous scribe can date a change alone.** Six unnamed rows from six manuscripts, eight
  years apart from 1380, with three ek and then three eg, give "around 1400".
- **"óþekkt" is a region, and can lead.** Only "?" and the English "unknown" mean unplaced.
- **A year and month is read as a range.** "1905-12" is 1905–1912, with no warning.
- **A count of exactly 0.25 can show as 0.2 or 0.3.** An ek of 1349-1360 and one of 1349-1354 give
  0.2 in 1300–1349. One of 1339-1350 and one of 1345-1350 give 0.3 in 1350–1399. Shares round a half
  up, but README.md doesn't say that counts do.
