import widgets/dialog
import widgets/toasts
import ./drawing/lettering { Lettering, Painted }
import ./state/lesson
import ./views/about { About }
import ./views/figures { Figures }
import ./views/policy { PolicyPanel }
import ./views/theater { Theater }
import ./views/town_bar { TownBar }
import ./views/verdict { Verdict }

with Lettering = Painted {}

view Page() {
  <main class="dark">
    <header class="masthead">
      <hgroup>
        <h1>"The Shadow Parade"</h1>
        <p>"A town files past a lamp, poorest first, with shadows as tall as their incomes."</p>
      </hgroup>
      <TownBar/>
    </header>
    if lesson.has_broken_link {
      <p class="alert warning" role="alert">
        "The town in this link couldn't be read, so here is {lesson.town.census.name}."
      </p>
    }
    <div class="hall">
      <Theater/>
      <aside>
        <Verdict/>
        <PolicyPanel/>
      </aside>
    </div>
    <Figures/>
    <About/>
    <dialog.ConfirmDialog/>
    <toasts.ToastList/>
  </main>
}
