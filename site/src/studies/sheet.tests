import ../rules/helpers { Few, copied_in, quote }
import ./decisions { Decision }
import ./marking { marked, study_of }
import ./samples { Sample }

const headings = "form,writer,region,composed,copied\n"

const eg_newer: List<Decision> = [Decision { word: "eg", mark: :newer }]

fn read_study(text: Str, decisions: [Decision] = []) -> Study {
  sheet = read_sheet(text)
  study_of(sheet, marked(sheet, decisions)) else panic("its spellings aren't all marked")
}

fn problem(text: Str) -> Text {
  _ = read_sheet(text) catch found { return found.faults.join("\n") }
  "none"
}

test "a study reads back as it was written" {
  study = each(Sample.all).study()
  read_back = read_study(write_study(study))
  expect Study { ..read_back, about: study.about } == study

  // The newer form is also the one that's suggested.
  expect read_study(write_study(study).replace("counts as", "notes")) == read_back
}

test "a text that looks like a formula is disarmed in the file, and comes back whole" {
  tricky = Quotation { ..quote("Ari", :older, "1400"), text: "=1+1, \"ek\"" }
  study = Study.of_pair("ek", "eg", "", [tricky, quote("Ari", :newer, "1500")])
  expect write_study(study).contains("'=1+1")
  expect read_study(write_study(study)).rows == study.rows
}

test "a sheet may have semicolons, any order of columns, blank rows and careless spelling" {
  study = read_study(
    "Writer; Form ;Region;Composed;Copied;Notes\nJón Arason;eg;North;1500-1520;1650;x\n;;;;;\n JÓN  arason ;Ek;north;1400;;",
    decisions: eg_newer,
  )
  expect (study.older, study.newer) == ("Ek", "eg")
  expect study.rows == [
    copied_in(quote("Jón Arason", :newer, "1500-1520"), "1650"),
    Quotation { ..quote("Jón Arason", :older, "1400"), spelling: "Ek" },
  ]
}

test "what can't be seen in a heading or a name makes no difference" {
  study = read_study(
    "form,writer,region,composed,copied\u{a0}\nek,Sturla,N,1250,\neg,Stur\u{ad}la,N,1250,1650",
    decisions: eg_newer,
  )
  expect study.rows[1].is_late_copy()
  expect study.rows.map(it => it.writer) == ["Sturla", "Sturla"]
}

type Disguise = capitals | space | no_break_space | soft_hyphen | zero_width_space | decomposed

fn disguised(name: Str, disguise: Disguise) -> Text {
  match disguise {
    :capitals => unicode.upper(name)
    :space => " {name.replace(" ", "  ")}"
    :no_break_space => "{name.replace(" ", "\u{a0}")}\u{a0}"
    :soft_hyphen => name.replace("r", "r\u{ad}")
    :zero_width_space => "\u{200b}{name}"
    :decomposed => unicode.nfd(name)
  }
}

test "any heading, form, writer or region can be spelled in any way that reads the same" (
  disguises: List<Disguise>,
) {
  var (heads, names) = (
    headings.trim().split(',').map(it => "{it}"),
    ["vér", "Jón Arason", "Efri Vík"].map(it => "{it}"),
  )
  plain =
    read_study("{headings}{names.join(",")},1400,\nvið,Ari,N,1500,\n{names.join(",")},1400,1700")
  first = names.join(",")
  for disguise in disguises[..min(disguises.size, 4)] {
    heads = heads.map(it => disguised(it, disguise))
    names = names.map(it => disguised(it, disguise))
  }

  study =
    read_study("{heads.join(",")}\n{first},1400,\nvið,Ari,N,1500,\n{names.join(",")},1400,1700")
  expect study == plain
  sheet = read_sheet("{headings}{first},1400,\nvið,Ari,N,1500,")
  decision = Decision { word: names[0], mark: :newer }
  expect study_of(sheet, marked(sheet, [decision]))?.newer == "vér"
}

// A spreadsheet puts its cells on the clipboard as they are, with tabs between them.
fn pasted(texts: [Text]) -> Text {
  rows = List.filled_by(texts.size, i => "f{i % 2}\tAri\tN\t1400\t{texts[i]}")
  "form\twriter\tregion\tcomposed\ttext\n{rows.join("\n")}"
}

test "a pasted sentence may have speech in it" {
  texts: List<Text> = ["Hann sagði \"ek fer\"", "\"Eg fer,\" sagði hann"]
  expect read_study(pasted(texts)).rows.map(it => it.text) == texts
}

test "a pasted sentence that opens a quote doesn't swallow the rows under it" {
  expect problem(pasted(["\"Ek fer", "Eg fer", "heim\"", "Eg kem"]))
    == "On line 2, a cell opens a quote that runs on into the next row."
}

test "whatever its quotation marks, a pasted sheet that's accepted has a quotation for each row" (
  marks: List<(Bool, Bool, Bool)>,
) {
  texts = marks.map(((opens, has_inner, closes)) => {
    "{if opens { "\"" } else { "" }}ek{if has_inner { "\"" } else { "" }} fer{if closes { "\"" } else { "" }}"
  })

  study = read_study(pasted(texts)) catch _ {
    // Only a quote at the start of a cell can be taken for the start of a quoted one.
    expect texts.size < 2 or texts.any(it => it.starts_with("\""))
    return
  }

  expect study.rows.size == texts.size
}

test "a mistake is named, with its line" {
  expect problem("") == "The first line needs a column headed “form”."
  expect problem("form,writer,composed\n") == "The first line needs a column headed “region”."
  expect problem(headings) == "There are no quotations under the headings."
  expect problem(headings + "ek,Ari,N,1400,")
    == "Every row has the same form, and a change needs two."
  expect problem(headings + "ek,Ari,N,1400,\n,Ari,N,1400,") == "On line 3, “form” is blank."
  expect problem(headings + "\nek,Ari,N,1400,\n\neg,Ari,N,,") == "On line 5, “composed” is blank."
  expect problem(headings + "ek,Ari,N,1400,1399")
    == "On line 2, it’s copied before it was composed."
  expect problem(headings + "ek,Ari,N,1400s,").starts_with("On line 2, “1400s” isn’t a date")
  expect problem(headings + "ek,Ari,N,1400,,extra")
    == "On line 2, the row has 6 cells, and the headings have 5."
  expect problem("form,writer,region,composed,Form\n")
    == "The first line has two columns headed “form”."
}

test "a row that isn't well-formed CSV hides no fault under it, whatever ends the lines" {
  lines = [
    "\u{feff}\"form\",writer,region,composed",
    "ek,Ari \"fróði\",N,1400",
    "ek,\"Ari,N,1400",
    "ek,Ari,N",
    "",
    "eg,Ari,N,1400",
    "eg,Ari,N,140",
  ]

  faults = problem(lines.join(each("\n", "\r\n"))).lines()
  expect faults.map(it => it[..10]) == ["On line 2,", "On line 3,", "On line 4,", "On line 7,"]
}

test "a cell may have line breaks, and the lines under it keep their numbers" {
  end = each("\n", "\r\n", "\r")
  sheet = "form,writer,region,composed,text{end}ek,Ari,N,1400,\"a{end}{end}b\"{end}eg,Ari,N,1400,"
  expect read_study(sheet).rows[0].text == "a{end}{end}b"
  expect problem("{sheet}{end}eg,Ari,N,,".replace("\r\n", "\n").replace("\r", "\n"))
    == "On line 6, “composed” is blank."
}

test "a column with no heading is named as ignored, unless it's empty" {
  sheet = read_sheet("form,writer,region,composed,, Folio ,\nek,Ari,N,1400,,,\neg,Ari,N,1400,,,x")
  expect sheet.ignored == ["“Folio”", "number 7 (no heading)"]
}

test "the form that's suggested as the newer doesn't depend on which row is first" {
  // The two forms are equally early.
  (first, second) = ("Ek,Ari,N,1400,", "eg,Jón,N,1400,")
  expect read_study("{headings}{first}\n{second}").newer == "Ek"
  expect read_study("{headings}{second}\n{first}").newer == "Ek"
}

test "nothing is suggested if only one form is counted, whichever row is first" {
  (original, late) = ("Ek,Ari,N,1400,", "eg,Jón,N,1400,1700")
  sheet = read_sheet(headings + each("{original}\n{late}", "{late}\n{original}"))
  expect marked(sheet, []).map(it => it.mark) == [none, none]
}

fn rows(count: Int, writers: Int, regions: Int) -> Text {
  headings + List.filled_by(count, i => "f{i % 2},w{i % writers},r{i % regions},1400,").join("\n")
}

test "a sheet may reach each limit, but not pass it" {
  expect problem(rows(10_000, 2_000, 40)) == "none"
  expect problem(rows(10_001, 1, 1)) == "The page can measure at most 10,000 quotations."
  expect problem(rows(2_001, 2_001, 1)) == "The page can measure at most 2,000 writers."
  expect problem(rows(41, 1, 41)) == "The page can measure at most 40 regions."
  spelled = List.filled_by(41, i => "f{i},Ari,N,1400,")
  expect problem(headings + spelled[..40].join("\n")) == "none"
  expect problem(headings + spelled.join("\n")) == "The page can measure at most 40 spellings."
}

test "an unknown region is no region, and doesn't count toward the limit" {
  unknown = each("", "?", " Unknown ", "\u{200b}")
  study = read_study("{rows(40, 1, 40)}\nf0,Ari,{unknown},1400,")
  expect study.rows[40].region is none
  expect read_study(write_study(study)) == study
}

fn catalogue(entries: [Text]) -> Text {
  lines = List.filled_by(entries.size, i => "f{i % 2},N,1400,{entries[i]}")
  "form,region,composed,writer,manuscript\n{lines.join("\n")}"
}

test "a manuscript's unnamed quotations are one writer, and so is a named writer's in any" {
  unnamed = each("", "?", "Unknown", "anon", " Anon. ", "ANONYMOUS", "\u{200b}")
  study = read_study(catalogue([
    "Ari,AM 132 fol.",
    "{unnamed},am  132 FOL.",
    "?,AM 132 f\u{ad}ol.",
    "{unnamed},GKS 1005",
    "{unnamed},",
    "anon,\u{200b}",
    "ari,GKS 1005",
    "Anonsson,",
  ]))

  expect study.rows.map(it => it.writer) == [
    "Ari", "Anonymous (AM 132 fol.)", "Anonymous (AM 132 fol.)", "Anonymous (GKS 1005)",
    "Anonymous", "Anonymous", "Ari", "Anonsson",
  ]
  expect read_study(write_study(study)) == study
}

test "a manuscript of “?” or “unknown” is the same as a blank one" {
  unknown = each("?", "unknown", " UNKNOWN ")
  study = read_study(catalogue(["?,{unknown}", "Ari,{unknown}", ",", "?,anon"]))
  expect study == read_study(catalogue(["?,", "Ari,", ",", "?,anon"]))
  expect study.rows.map(it => it.writer) == ["Anonymous", "Ari", "Anonymous", "Anonymous (anon)"]
}

test "a writer who's typed as the page would name them is that writer, and has no second vote" {
  study = read_study(catalogue(["?,AM 1", "anonymous (am 1),"]))
  expect study.rows.map(it => it.writer) == ["Anonymous (AM 1)", "Anonymous (AM 1)"]
  expect read_study(write_study(study)) == study
}

table Shelfmark | letters: Str {
  folio         | "AM132fol."
  quarto        | "AM1324to"
  royal         | "GKS1005"
  unknown       | "unknown"
}

table Space | text: Str {
  plain     | " "
  no_break  | "\u{a0}"
  thin      | "\u{2009}"
}

// `is_typed_out` names the writer as the page would, in place of giving the manuscript.
data Shelved { shelfmark: Shelfmark, spaces: List<(Few, Space)>, is_typed_out: Bool }

fn shelved_entry(row: Shelved) -> Text {
  var typed: Text = row.shelfmark.letters
  for (place, space) in row.spaces {
    at = min(place, row.shelfmark.letters.size)
    (before, after) = (typed.first_bytes(at), typed[typed.first_bytes(at).size..])
    typed = "{before}{space.text}{after}"
  }

  if row.is_typed_out and row.shelfmark != :unknown { "Anonymous ({typed})," } else { "?,{typed}" }
}

test "two unnamed rows have one writer just when their shelfmarks differ only in spaces" (
  rows: List<Shelved>,
) {
  study = read_study(catalogue(rows.map(shelved_entry) + ["Ari,", "Ari,"]))
  for i, a in rows {
    for j, b in rows {
      expect (study.rows[i].writer == study.rows[j].writer) == (a.shelfmark == b.shelfmark)
    }
  }

  expect read_study(write_study(study)) == study
}

test "a space tells two writers, or two regions, apart" {
  study = read_study("{headings}ek,Jón Ari,Efri Vík,1400,\neg,JónAri,EfriVík,1400,")
  expect study.rows[0].writer != study.rows[1].writer
    and study.rows[0].region != study.rows[1].region
}

test "a long s doesn't tell writers, regions or manuscripts apart" {
  study = read_study(
    "form,writer,region,composed,manuscript\nek,Þorſteinn,Auſtur,1400,Iſl. 1\neg,Þorsteinn,Austur,1400,Isl. 1"
  )
  expect Set.of(study.rows.map(it => (it.writer, it.region, it.manuscript))).size == 1
}

test "each anonymous manuscript counts toward the limit on writers" {
  expect problem(catalogue(List.filled_by(4_000, i => "?,AM {i / 2}"))) == "none"
  expect problem(catalogue(List.filled_by(2_001, i => "?,AM {i}")))
    == "The page can measure at most 2,000 writers."
}

fn with_marks(entries: [Text]) -> Text {
  "writer,region,composed,form,Counts As{entries.map(it => "\nAri,N,{it}").join("")}"
}

test "one row's mark is its spelling's, and a blank gives none" {
  sheet = read_sheet(with_marks([
    "1400,ek,", "1400,Ek, OLDER", "1400,ek,older", "1400,eg,newer", "1400,e.,neither", "1400,ég,",
  ]))
  expect marked(sheet, []).map(it => (it.word, it.mark))
    == [("ek", :older), ("eg", :newer), ("e.", :neither), ("ég", none)]
}

test "an unknown word under “counts as”, or a spelling's second mark, is a fault on its line" {
  expect problem(with_marks([
    "1400,ek,old", ",ek,older", "1400,EK,newer", "1400,ek,older", "1400,ek,neither",
  ])).lines()
    == [
      "On line 2, “counts as” has “old”, and not older, newer or neither.",
      "On line 3, “composed” is blank.",
      "On line 4, “EK” is marked newer, but a line above marks it older.",
      "On line 6, “ek” is marked neither, but a line above marks it older.",
    ]
}

test "no text makes the reader panic" (cells: List<Text>) {
  _ = problem(headings + cells.join(","))
}
