# When a Word Changed

A web page that dates one word form replacing another, from dated quotations, in a way that a
prolific writer or a late copy can't fake. It's written in Stet, whose pages are experimental. It
has only been tried in Chromium.

    stet run --watch    # serves it at http://127.0.0.1:8080
    stet test           # runs the tests, some of them in Chromium
    stet prove          # proves the claims
    stet release        # writes the site to site/dist

## Using it

The page starts with three studies. Icelandic really went through these changes, but the
quotations, writers and dates are invented, and no speaker has checked the sentences. In
*maðr → maður*, an abbot and some late copies fool a naive count. *ek → eg* turns in a gap. In
*vér → við*, the leading region rests on one writer.

- **Zoom** by the buttons, the slider, a double click, a pinch, Ctrl-scroll or the + and − keys. The
  dots become words, and then sentences. Click one, or a row of the last table, to read it in full.
- **Try to fool it** by duplicating a writer, forging late copies or burning the turning years.
- **Use your own** takes CSV with the columns `form`, `writer`, `region` and `composed`, and
  optionally `copied`, `text` and `translation`. A date is `1350` or `1325-1375`, from 800 to 2100,
  and a blank `copied` means an original. Names that differ only in case or spacing are the same.
  The browser keeps one such study, of up to 10,000 quotations, 2,000 writers and 40 regions. At
  that size, measuring takes about a second. **Download CSV** gives an example.

## How it measures

The brief leaves these open, so they're this page's choices. A scholar should check them first.

| | |
|-|-|
| A vote | Each writer has one, shared equally among their counted quotations. Each of those is spread evenly over its years of composition. |
| A late copy | One that may have been made more than 50 years after the composition. It's set aside, unless the scholar chooses otherwise. |
| A gap | Any 25 years that hold fewer than two writers' votes, counted with no rounding. A shorter silence isn't one. No setting changes those numbers. |
| The curve | The newer form's share, with a triangular taper of ±30 years, or 15 or 50. It never takes in the far side of a gap. |
| The band | A 95% Wilson interval, whose sample is the writers' votes under the taper. |
| The turning point | Where the curve rises to half, to the nearest thousandth of a percent. If it does so more than once, it's the crossing that best splits the evidence. |
| The duration | From 20% to 80%. If an end is in a gap or outside the evidence, only bounds are given. |
| The leader | The region whose latest possible turning point is before every other's earliest. A region with no curve isn't compared. The page says if the lead is within the bands. |
| Surviving | Without any one writer, the turning point moves at most 10 years, the duration changes by at most 20, and the leader is the same. A finding of "no answer" has to stay one. |

## What's proved

These hold for any list of quotations, in any call that returns. The claims are in site/src/rules.

- **Each quotation is counted once.** The parts of a range are never negative, lie within it, and
  add up to exactly one. The tally of all the years comes to exactly the number of counted
  quotations, or of their writers when those are weighted equally. Only a late copy can go
  uncounted.
- **With writers weighted equally, duplicating one writer's quotations changes nothing** in the
  year-by-year tally, which is all that the curve, its band and its dates are worked out from.
- **While late copies are set aside, adding any number of them changes nothing** in that tally.
- **No turning point is dated in a gap.** The curve has a point for exactly the years that aren't
  in one. A dated year is one in which the curve rises past half from the year before, and a curve
  that does that just once, and stays there, does get its date.
- **No date rests on a lone writer.** Any 25 years around a dated turning point have counted
  quotations by at least two writers that may be from those years.
- **A region that's named as the leader** is ahead of every region that was compared, by at least
  the stated years, going by the earliest and latest year at which each can have turned. Working
  out those two years is only tested.

## What's only tested

- The smoothing, against a slow, plain version, and that it doesn't reach across a gap.
- The band, the duration, and the choice among several crossings.
- Splitting the quotations by region, and so that duplicates and late copies change nothing there.
- Leaving out each writer, against counting again from the start without them.
- Reading and writing CSV, and keeping it in the browser.
- Everything that the page draws and says, and its controls. The pinch and the wheel aren't tested.

## The code

| In site/src | |
|-|-|
| rules/ | The measuring, with no vars or views. Start at votes.stet and ledger.stet. Lemmas are in rules/proofs. |
| studies/ | The invented studies, and CSV. |
| desk.stet, shelf.stet | The state: what's open, and what's saved. |
| chart/ | The zoomable chart. |
| panels/ | The rest of the page. |

The page uses Stet's look, data_table, gestures, range_slider, tabs, dialog, toasts, uploads and
icons. It leaves extra/zoomable, which magnifies a picture both ways, where this chart stretches
only its years and redraws itself with more detail. It leaves widgets/tooltips, since the readout
follows the pointer along a curve and not an element, and widgets/shortcuts, since gestures has the
chart's keys. It leaves extra/undo, since any experiment can be taken back, and not just the last.
