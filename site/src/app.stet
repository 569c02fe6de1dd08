import ./chart/chart { Chart }
import ./panels/verdict { Verdict }

view Page() {
  <main class="page">
    <header class="masthead">
      <hgroup>
        <h1>"Video Quality Ladder"</h1>
        <p>"Place the few streaming steps that keep signing readable for the most callers."</p>
      </hgroup>
    </header>
    <div class="bench">
      <section class="panel" aria-label="Chart">
        <Verdict/>
        <Chart/>
      </section>
    </div>
  </main>
}
