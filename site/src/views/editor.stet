// The dialog in which a teacher enters a town. Nothing on the page changes until it's submitted.
import icons { Icon }
import router
import widgets/dialog
import ../rules/census { Census }
import ../rules/form { Form }
import ../state/shelf
import ./bracket_fields { AddBracket, BracketFields, focus_cell }
import ./paste_table { PasteTable }
import ./questions { discard_question, may_discard, take_over_escape }
import ./saving
import ./scroll_hint { ScrollHint }

pub view Editor(town: Census, on.close) {
  var form = Form(town)
  var is_pasting = false

  live problem = @form.shown_problem()
  live has_changes = @form.changes() != :nothing

  task guard_changes {
    run while @has_changes

    await router.ask_before_leaving(discard_question)
  }

  action submit() {
    skip if running

    entered = @form.submit() catch found {
      if found.cell is some((id, field)) { focus_cell(id, field) }
      return
    }

    if await saving.save_and_show(entered, @form) { await on.close() }
  }

  action forget() {
    skip if running

    if await saving.forget(town, @has_changes) { await on.close() }
  }

  action clear() {
    skip if running

    if @has_changes and not await may_discard() { return }
    @form.clear()
    Window.focus("town-name")
  }

  action leave() {
    skip if running

    if @has_changes and not await may_discard() { return }
    await on.close()
  }

  <dialog.AlertDialog class="editor" aria-label="Edit the town" on.close={leave()}>
    <form on.mount={take_over_escape()} on.submit={submit()}>
      <h2>"Who lives here?"</h2>
      <label>
        "Town name" <input id="town-name" placeholder="Our town" value={edit @form.draft.name}/>
      </label>
      <Preface notes={@form.notes()}/>
      <ScrollHint class="rows">
        <BracketFields typed={edit @form.draft} faulty={@problem?.cell}/>
      </ScrollHint>
      <div class="row">
        <AddBracket form={edit @form}/>
        <button type="button" on.click={@is_pasting = true}>
          <Icon name={icons.clipboard_paste}/>"Paste a table"
        </button>
        <button type="button" class="ghost" on.click={clear()}>"Start from nothing"</button>
        if shelf.towns.has(town) {
          <button type="button" class="ghost end" on.click={forget()}>"Forget this town"</button>
        }
      </div>
      if @problem is some(problem) { <p class="alert danger" role="alert">{problem.message}</p> }
      <footer>
        <button type="button" on.click={leave()}>"Cancel"</button>
        <button class="primary">"Line them up"</button>
      </footer>
    </form>
  </dialog.AlertDialog>
  if @is_pasting {
    <PasteTable form={edit @form} on.close={@is_pasting = false}/>
  }
}

// How to fill in the rows, or else what was done to the table that filled them.
view Preface(notes: [Text]) {
  <ScrollHint class="preface">
    <div>
      if notes.is_empty() {
        <p class="muted">
          "A bracket's people are spread evenly over its range, or around its mean. Leave the "
          "highest blank if they all earn the same. You can paste cells from a spreadsheet."
        </p>
      } else {
        <div class="notes" role="status">
          for note in notes { <p>{note}</p> }
        </div>
      }
    </div>
  </ScrollHint>
}
