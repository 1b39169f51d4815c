import widgets/dialog
import widgets/toasts
import ./drawing/lettering { Lettering, Painted }
import ./state/lesson
import ./state/shelf
import ./views/about { About }
import ./views/figures { Figures }
import ./views/policy { PolicyPanel }
import ./views/theater { Theater }
import ./views/town_bar { TownBar }
import ./views/verdict { Verdict }

with Lettering = Painted {}

view Page() {
  <main class="dark">
    <header class="masthead">
      <hgroup>
        <h1>"The Shadow Parade"</h1>
        <p>"A town files past a lamp, poorest first, with shadows as tall as their incomes."</p>
      </hgroup>
      <TownBar/>
    </header>
    <Warnings/>
    <div class="hall">
      <Theater/>
      <aside>
        <Verdict/>
        <PolicyPanel/>
      </aside>
    </div>
    <Figures/>
    <About/>
    <dialog.ConfirmDialog/>
    <toasts.ToastList/>
  </main>
}

view Warnings() {
  town = lesson.town.census

  if lesson.has_broken_link {
    <Warning>"The town in this link couldn't be read, so here is {town.name}."</Warning>
  }
  if shelf.is_unreadable {
    <Warning>"The saved towns in this browser couldn't be read."</Warning>
  }
  if shelf.has_damaged_entry {
    <Warning>
      "Something that was saved in this browser couldn't be read, so it isn't listed."
    </Warning>
  }
  if shelf.has_refused(town) {
    <Warning>
      "{town.name} couldn't be saved in this browser. To keep it, use Copy link, and paste it "
      "somewhere safe."
    </Warning>
  }
}

view Warning(children: view()) {
  <p class="alert warning" role="alert">children()</p>
}
