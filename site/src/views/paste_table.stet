// The dialog that takes a published table. Its text is the editor's, so closing it loses nothing.
import widgets/dialog
import ../rules/form { Form }
import ./questions { may_replace_rows }

const example = "Under $25,000\t30%\n$25,000 to $99,999\t55%\n$100,000 or more\t15%\t$210,000"

pub view PasteTable(edit form: Form, on.close) {
  var refusal: Text? = none

  action submit() {
    skip if running

    filling = @form.pasted.to_rows() catch found {
      @refusal = found.message
      return
    }

    @refusal = none
    if @form.changes() == :rows and not await may_replace_rows() { return }
    @form.fill(filling)
    await on.close()
  }

  <dialog.AlertDialog
    class="paste-table"
    aria-label="Paste a published table"
    on.close={on.close()}
  >
    <form on.submit={submit()}>
      <h2>"Paste a published table"</h2>
      <p class="muted">
        "Each line has a range, a count or a percent, and perhaps the bracket's mean, with tabs "
        "between them. Headings and a “Total” line can stay in. Ranges can't overlap, so take out "
        "subtotals and running totals. For example:"
      </p>
      <pre>{example}</pre>
      <label>
        "Your table"
        <textarea autofocus rows="9" spellcheck="false" value={edit @form.pasted.text}></textarea>
      </label>
      <label>
        "The town's mean income"
        <input
          inputmode="decimal"
          autocomplete="off"
          placeholder="If known"
          value={edit @form.pasted.town_mean}
        />
      </label>
      <p class="muted">
        "That gives an “and over” bracket its mean, if it has none. So does a line that starts with "
        "“Mean”."
      </p>
      if @refusal is some(refusal) { <p class="alert danger" role="alert">{refusal}</p> }
      <footer>
        <button type="button" on.click={on.close()}>"Back to the rows"</button>
        <button class="primary">"Use this table"</button>
      </footer>
    </form>
  </dialog.AlertDialog>
}
