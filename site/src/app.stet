import widgets/tabs
import widgets/toasts
import ./chart/chart { Chart }
import ./desk
import ./masthead { Masthead }
import ./panels/explanation { Explanation }
import ./panels/findings { Findings, Headline, OtherSpellings }
import ./panels/half_centuries { HalfCenturies }
import ./panels/method { Cautions, MethodChoices }
import ./panels/quotation_card { QuotationCard }
import ./panels/quotations { QuotationTable }
import ./panels/regions { RegionCharts, Unplaced }
import ./panels/spread_map { SpreadMap }
import ./panels/spreads { Spreads }
import ./panels/tampering { Experiments }
import ./panels/writers { WriterTable }
import ./rules/trials { duration_tolerance, year_tolerance }

view Page() {
  <div class="page">
    <Masthead/>
    <main>
      // The key clears the tables' searches and the map's year when a study is opened.
      <tabs.Panel id="studies"><Report key={desk.times_opened}/></tabs.Panel>
      <Chapter title="How it’s measured"><Explanation/></Chapter>
    </main>
    <toasts.ToastList/>
  </div>
}

view Report() {
  <div class="lede">
    <Headline/>
    <Cautions/>
  </div>
  <OtherSpellings/>
  <p class="about">
    if desk.choice != :own { <strong>"Invented quotations. "</strong> }
    {desk.study.about}
  </p>
  <Findings/>
  <div class="workbench" id="workbench">
    <div>
      <Chart/>
      <MethodChoices/>
    </div>
    <aside>
      <QuotationCard/>
      <Experiments/>
    </aside>
  </div>
  <Chapter title="By half-century"><HalfCenturies/></Chapter>
  <Chapter title="Region by region">
    <p class="intro">
      "Each region is measured from its own quotations. "
      "One leads only if its curve can be shown to pass half before every other region’s curve."
    </p>
    <Unplaced/>
    <div class="regions">
      <RegionCharts/>
      <SpreadMap/>
    </div>
  </Chapter>
  <Chapter title="Without each writer">
    <p class="intro">
      "Everything is measured again with each writer left out in turn. "
      if desk.analysis.has_a_curve() {
        "The result survives if the turning point never moves more than {year_tolerance} years, "
        "the duration never changes by more than {duration_tolerance}, and the same region leads. "
        "A turning point with no date has to stay in the same gap, or on the same side of the evidence."
      } else {
        "With no curve, there’s no finding to test yet."
      }
    </p>
    <Spreads/>
    <WriterTable/>
  </Chapter>
  <Chapter title="The quotations"><QuotationTable/></Chapter>
}

view Chapter(title: Str, children: view()) {
  <section class="chapter" aria-label={title}>
    <h2>{title}</h2>
    children()
  </section>
}
