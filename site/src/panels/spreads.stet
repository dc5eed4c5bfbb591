// For each finding, the answers that leaving out a writer can give, and how many writers give each.
import ../desk
import ../rules/analysis { Findings }
import ../rules/trials { Finding, Trial }
import ../wording

data Bar { key answer: Text, order: Int, count: Int, is_upset: Bool }

pub view Spreads() {
  <div class="spreads">
    for finding in Finding.all {
      <figure class="leaf" id="spread-{finding.name}">
        <figcaption class="caption">{finding.label}</figcaption>
        <ul>
          for bar in bars(desk.trials, finding) {
            <li
              class.upset={bar.is_upset}
              class.usual={bar.answer == answer(desk.findings, finding).0}
            >
              <span>{bar.answer}</span>
              <span
                class="bar"
                style.--part={(F64(bar.count) / F64(desk.trials.size)).round_to(3)}
              ></span>
              <span>{bar.count.with_noun("writer", "writers")}</span>
            </li>
          }
        </ul>
      </figure>
    }
  </div>
}

fn bars(trials: [Trial], finding: Finding) -> List<Bar> {
  all = trials.group_by(it => answer(it.findings, finding).0).map((text, alike) => Bar {
    answer: text,
    order: answer(alike[0].findings, finding).1,
    count: alike.size,
    is_upset: alike[0].upsets.has(finding),
  })

  all.sorted_by(it => (it.order, -it.count))
}

// A finding in words, with a number by which to put it in order.
fn answer(findings: Findings, finding: Finding) -> (Text, Int) {
  match finding {
    :turning =>
      (wording.when_turned(findings.turning), findings.turning.crossing.bounds().low else 0)
    :duration => (wording.length(findings.rise.years()), findings.rise.years().low else 0)
    :lead => (wording.leader(findings.lead), 0)
  }
}
