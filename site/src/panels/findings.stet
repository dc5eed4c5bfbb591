// The answers, at the top of the page.
import ../desk
import ../rules/quotation { Form }
import ../studies/spellings { Mark }
import ../wording { Answer }

pub view Headline() {
  <h2 class="headline">
    match desk.findings.turning.crossing {
      _ if desk.findings.turning.is_mixed => {
        "The evidence for " <Word form={:newer}/> " overtaking " <Word form={:older}/> " is mixed."
      }
      :dated(year) => {
        <Word form={:newer}/> " overtook " <Word form={:older}/> " around {year}."
      }
      :in_gap(_, _) => {
        <Word form={:newer}/>
        " overtook "
        <Word form={:older}/>
        ", but the evidence can’t say when."
      }
      :before_evidence(_) | :not_reached(_) => {
        "This evidence doesn’t show " <Word form={:newer}/> " overtaking " <Word form={:older}/> "."
      }
      :no_evidence => {
        "There’s too little evidence to weigh "
        <Word form={:newer}/>
        " against "
        <Word form={:older}/> "."
      }
    }
  </h2>
}

pub view Word(form: Form) {
  <i lang="is" class={form.name}>{desk.study.word(form)}</i>
}

pub view OtherSpellings() {
  others = desk.study.other_spellings()

  if others.is_empty() { return }
  <ul class="other-spellings">
    for mark in Mark.all {
      words = others.filter(it => desk.study.marks.get(it) == mark)
      if words.is_empty() { continue }
      <li>
        match mark {
          :older => { "Counted with " <Word form={:older}/> ": " }
          :newer => { "Counted with " <Word form={:newer}/> ": " }
          :neither => "Not counted: "
        }
        <i lang="is" class={mark.name}>{words.join(", ")}</i>
      </li>
    }
  </ul>
}

pub view Findings() {
  <dl class="findings" aria-live="polite">
    <Finding id="turning" question="Turning point" answer={wording.turning(desk.analysis.country)}/>
    <Finding
      id="duration"
      question="How long it took"
      answer={wording.duration(desk.findings.rise)}
    />
    <Finding
      id="lead"
      question="Which region led"
      answer={wording.leadership(desk.analysis, desk.findings.lead)}
    />
    <Finding
      id="survival"
      question="Without any one writer"
      answer={wording.survival(desk.analysis, desk.trials)}
    />
  </dl>
}

view Finding(question: Str, answer: Answer, ...div) {
  <div ...>
    <dt>{question}</dt>
    <dd class="figure">{answer.figure}</dd>
    <dd>{answer.detail}</dd>
  </div>
}
