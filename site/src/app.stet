import widgets/tabs
import ./chart/chart { Chart }
import ./chart/lens
import ./desk
import ./panels/tampering { Experiments }
import ./panels/findings { Findings, Headline }
import ./panels/method { Cautions, MethodChoices }
import ./panels/quotation_card { QuotationCard }
import ./panels/quotations { QuotationTable }
import ./panels/regions { RegionCharts }
import ./panels/spread_map { SpreadMap }
import ./panels/spreads { Spreads }
import ./panels/writers { WriterTable }
import ./rules/trials { duration_tolerance, year_tolerance }
import ./studies/samples { Sample }

fn open(sample: Sample) {
  if sample == desk.sample { return }
  desk.open(sample)
  lens.show_all()
}

view Page() {
  <div class="page">
    <header class="masthead">
      <h1>"When a Word Changed"</h1>
      <tabs.Tabs
        id="studies"
        aria-label="Studies"
        items={Sample.all}
        selected={desk.sample}
        on.select={open(value)}
      >
        view label(sample) { <i lang="is">"{sample.older} → {sample.newer}"</i> }
      </tabs.Tabs>
    </header>
    <main>
      <tabs.Panel id="studies">
        <div class="lede">
          <Headline/>
          <Cautions/>
        </div>
        <p class="about">{desk.study.about}</p>
        <Findings/>
        <div class="workbench" id="workbench">
          <div>
            <Chart/>
            <MethodChoices/>
          </div>
          <aside>
            <QuotationCard/>
            <Experiments/>
          </aside>
        </div>
        <Chapter title="Region by region">
          <p class="intro">
            "Each region is measured from its own quotations. One leads only if it can be shown to have turned before all the others."
          </p>
          <div class="regions">
            <RegionCharts/>
            <SpreadMap key={desk.sample.name}/>
          </div>
        </Chapter>
        <Chapter title="Without each writer">
          <p class="intro">
            "Everything is measured again with each writer left out in turn. The result survives if the turning point never moves more than {year_tolerance} years, "
            "the duration never changes by more than {duration_tolerance}, and the same region leads."
          </p>
          <Spreads/>
          <WriterTable key={desk.sample.name}/>
        </Chapter>
        <Chapter title="The quotations"><QuotationTable key={desk.sample.name}/></Chapter>
      </tabs.Panel>
    </main>
  </div>
}

view Chapter(title: Str, children: view()) {
  <section class="chapter" aria-label={title}>
    <h2>{title}</h2>
    children()
  </section>
}
