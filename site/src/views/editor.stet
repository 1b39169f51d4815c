// The dialog in which a teacher enters a town. Nothing on the page changes until it's submitted.
import browser
import icons { Icon }
import router
import widgets/dialog
import widgets/toasts
import ../rules/census { Census, max_brackets }
import ../rules/draft { Draft, Problem }
import ../rules/pasting { Filling, Pasted }
import ../rules/towns
import ../state/lesson
import ../state/shelf
import ./bracket_fields { BracketFields, focus_cell }
import ./paste_table { PasteTable }
import ./scroll_hint { ScrollHint }

const discard_question = "Discard your changes?"

pub view Editor(town: Census, on.close) {
  var typed = Draft.of(town)
  var was_refused = false
  var pasted = Pasted {}
  var is_pasting = false

  // What was done to the last table that filled the rows.
  var notes: List<Text> = []

  // Nobody is told off for a form that they haven't finished.
  live problem = if @was_refused { problem_in(@typed) } else { none }
  live has_changes = (@typed != Draft.of(town) and @typed != Draft.blank()) or @pasted != Pasted {}
  live has_changed_rows = @typed.rows != Draft.of(town).rows and @typed.rows != Draft.blank().rows

  task guard_changes {
    run while @has_changes

    await router.ask_before_leaving(discard_question)
  }

  action submit() {
    skip if running

    entered = @typed.to_census() catch found {
      @was_refused = true
      if found.cell is some((id, field)) { focus_cell(id, field) }
      return
    }

    if not towns.samples.has(entered) {
      if not await may_save(entered, @typed.source) { return }
      shelf.keep(entered)
    }

    lesson.visit(entered)
    await on.close()
  }

  action forget() {
    skip if running

    if not await may_forget(town, @has_changes) { return }
    if shelf.forget(town) {
      lesson.visit(towns.millbrook)
      await on.close()
    } else {
      toasts.show("This browser wouldn't forget {town.name}, so it's still saved.", kind: :warning)
    }
  }

  fn add_row() {
    @typed.add_row()
    @was_refused = false
    if @typed.rows.last() is some(row) { focus_cell(row.id, :name) }
  }

  fn remove_row(position: Int) {
    _ = @typed.rows.remove(position)
    if (@typed.rows.get(position) else @typed.rows.last()) is some(nearest) {
      focus_cell(nearest.id, :name)
    } else {
      Window.focus("add-bracket")
    }
  }

  // If the rows can't be lined up yet, that's said at once.
  fn fill(filling: Filling) {
    @typed = Draft { name: @typed.name, rows: filling.rows }
    (@notes, @is_pasting) = (filling.notes, false)
    @was_refused = problem_in(@typed) is not none
  }

  action clear() {
    skip if running

    if @has_changes and not await may_discard() { return }
    (@typed, @was_refused) = (Draft.blank(), false)
    (@pasted, @notes) = (Pasted {}, [])
    Window.focus("town-name")
  }

  action leave() {
    skip if running

    if @has_changes and not await may_discard() { return }
    await on.close()
  }

  <dialog.AlertDialog class="editor" aria-label="Edit the town" on.close={leave()}>
    <form on.mount={take_over_escape()} on.submit={submit()}>
      <h2>"Who lives here?"</h2>
      <label>
        "Town name" <input id="town-name" placeholder="Our town" value={edit @typed.name}/>
      </label>
      <ScrollHint class="preface">
        <div>
          if @notes.is_empty() {
            <p class="muted">
              "A bracket's people are spread evenly over its range, or around its mean. Leave the "
              "highest blank if they all earn the same. You can paste cells from a spreadsheet."
            </p>
          } else {
            <div class="notes" role="status">
              for note in @notes { <p>{note}</p> }
            </div>
          }
        </div>
      </ScrollHint>
      <ScrollHint class="rows">
        <BracketFields typed={edit @typed} faulty={@problem?.cell} on.remove={remove_row(value)}/>
      </ScrollHint>
      <div class="row">
        <button
          type="button"
          id="add-bracket"
          disabled={@typed.rows.size >= max_brackets}
          on.click={add_row()}
        >
          <Icon name={icons.plus}/>"Add a bracket"
        </button>
        <button type="button" on.click={@is_pasting = true}>
          <Icon name={icons.clipboard_paste}/>"Paste a table"
        </button>
        <button type="button" class="ghost" on.click={clear()}>"Start from nothing"</button>
        if shelf.towns.has(town) {
          <button type="button" class="ghost end" on.click={forget()}>"Forget this town"</button>
        }
      </div>
      if @problem is some(problem) { <p class="alert danger" role="alert">{problem.message}</p> }
      <footer>
        <button type="button" on.click={leave()}>"Cancel"</button>
        <button class="primary">"Line them up"</button>
      </footer>
    </form>
  </dialog.AlertDialog>
  if @is_pasting {
    <PasteTable
      pasted={edit @pasted}
      has_changed_rows={@has_changed_rows}
      on.fill={fill(value)}
      on.close={@is_pasting = false}
    />
  }
}

// After a few Escapes in a row, Chromium would cancel the editor along with its question, and the
// editor would ask again. So the key is kept from the browser, and cancels just the top dialog.
fn take_over_escape() {
  document.on_keydown(event => {
    if event.key != "Escape" or event.is_composing { return }
    event.prevent_default()
    cancel_top_dialog()
  }, capture: true)
}

action cancel_top_dialog() {
  queue if running

  top = document.query_selector("dialog.confirm")
    else document.query_selector("dialog.paste-table")
    else document.query_selector("dialog.editor")
  if top?.as<HTMLDialogElement>() is some(open) { await open.request_close() }
}

fn may_discard() -> Bool {
  await dialog.confirm(discard_question, accept: "Discard", decline: "Keep editing")
}

fn may_forget(town: Census, has_changes: Bool) -> Bool {
  await dialog.confirm(
    "Forget {town.name}?",
    detail: if has_changes { "Your changes will be discarded too." } else { "" },
    accept: "Forget",
    is_destructive: true,
  )
}

// Asks before replacing any saved town but the one that the rows came from.
fn may_save(entered: Census, source: Census?) -> Bool {
  namesake = shelf.named(entered.name) else return true
  if source == namesake or namesake == entered { return true }
  await dialog.confirm(
    "Replace your saved {entered.name}?",
    accept: "Replace",
    decline: "Keep editing",
  )
}

fn problem_in(typed: Draft) -> Problem? {
  _ = typed.to_census() catch problem { return problem }
  none
}
