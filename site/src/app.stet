// Compares an insurance renewal with the expiring policy, by running the same losses through both.
import icons { Icon }
import ./desk
import ./views/changes { Changes }
import ./views/coverages { Coverages }
import ./views/verdict { Verdict }

view Page() {
  <div class="page">
    <header class="top">
      <h1><Icon name={icons.scale}/>"Like for Like"</h1>
      <p class="client">{desk.comparison.client}</p>
    </header>
    <main>
      <Verdict/>
      <Changes/>
      <section class="block">
        <h2>"Coverages, paired"</h2>
        <div class="sheet"><Coverages/></div>
      </section>
    </main>
  </div>
}
