import widgets/tabs
import ./chart/chart { Chart }
import ./desk
import ./panels/findings { Findings, Headline }
import ./studies/samples { Sample }

view Page() {
  <div class="page">
    <header class="masthead">
      <h1>"When a Word Changed"</h1>
      <tabs.Tabs
        id="studies"
        aria-label="Studies"
        items={Sample.all}
        selected={desk.sample}
        on.select={desk.open(value)}
      >
        view label(sample) { <i lang="is">"{sample.older} → {sample.newer}"</i> }
      </tabs.Tabs>
    </header>
    <main>
      <tabs.Panel id="studies">
        <Headline/>
        <p class="about">{desk.study.about}</p>
        <Findings/>
        <Chart/>
      </tabs.Panel>
    </main>
  </div>
}
