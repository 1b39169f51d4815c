import ./views/caption { Caption }
import ./views/policy { PolicyPanel }
import ./views/stage { Stage }
import ./views/timeline { Timeline }
import ./views/verdict { Verdict }

view Page() {
  <main class="dark">
    <header class="masthead">
      <hgroup>
        <h1>"The Shadow Parade"</h1>
        <p>"A town files past a lamp, poorest first, with shadows as tall as their incomes."</p>
      </hgroup>
    </header>
    <div class="hall">
      <section class="theater panel" aria-label="The parade">
        <Stage/>
        <Caption/>
        <Timeline/>
      </section>
      <aside>
        <Verdict/>
        <PolicyPanel/>
      </aside>
    </div>
  </main>
}
