import ./views/policy { PolicyPanel }
import ./views/theater { Theater }
import ./views/verdict { Verdict }

view Page() {
  <main class="dark">
    <header class="masthead">
      <hgroup>
        <h1>"The Shadow Parade"</h1>
        <p>"A town files past a lamp, poorest first, with shadows as tall as their incomes."</p>
      </hgroup>
    </header>
    <div class="hall">
      <Theater/>
      <aside>
        <Verdict/>
        <PolicyPanel/>
      </aside>
    </div>
  </main>
}
