// The editor's table, which has a row of fields for each bracket.
import icons { Icon }
import extra/data_table
import extra/data_table/clipboard_text
import widgets/toasts
import ../rules/census { max_brackets }
import ../rules/draft { Draft, Field, Row, and_over }
import ../rules/form { Form }

// Every row is drawn, so that any of them can be given the focus.
const one_page = data_table.Query { page_size: max_brackets }

pub view BracketFields(edit typed: Draft, faulty: (Int, Field)?) {
  live columns = Field.all.map(field => data_table.column(field.name, field.label, sortable: false))
    + [data_table.actions_column("Remove")]
  live table = data_table.table(@typed.rows, row => "{row.id}", @columns, one_page)

  fn paste(event: TextEvent, position: Int, field: Field) {
    cells = clipboard_text.read(event.text)
    if cells.sum(line => line.size) <= 1 { return }

    event.prevent_default()
    if not @typed.paste(cells, position, field) {
      toasts.show(
        "Those cells don't fit from there. The table has five columns, and up to {max_brackets} rows.",
        kind: :warning,
      )
    }
  }

  fn remove(position: Int) {
    _ = @typed.rows.remove(position)
    if (@typed.rows.get(position) else @typed.rows.last()) is some(nearest) {
      focus_cell(nearest.id, :name)
    } else {
      Window.focus("add-bracket")
    }
  }

  <data_table.Table
    table={@table}
    label="Brackets"
    empty="There are no brackets yet."
    class="fields"
  >
    view cell(row, column) {
      position = @typed.rows.find_where(other => other.id == row.id) else return
      if Field.from_name(column) is some(field) {
        <div class="field {field.name}">
          <input
            id="cell-{row.id}-{field.name}"
            aria-label="{field.label}, row {position + 1}"
            aria-invalid={faulty == some((row.id, field))}
            inputmode={if field == :name { "text" } else { "decimal" }}
            autocomplete="off"
            placeholder={if field == :mean and row.is_open() { "Needed" } else { field.hint }}
            value={row.text(field)}
            on.input={@typed.rows[position].text(field) = value}
            on.paste={paste(event, position, field)}
          />
          // A phone's keypad for sums has no letters to type that with.
          if field == :to {
            <label>
              <input
                type="checkbox"
                aria-label="And over, row {position + 1}"
                checked={row.is_open()}
                on.change={@typed.rows[position].set_open(checked)}
              />
              {and_over}
            </label>
          }
        </div>
      } else {
        <button
          type="button"
          class="ghost icon"
          aria-label="Remove row {position + 1}"
          on.click={remove(position)}
        >
          <Icon name={icons.x}/>
        </button>
      }
    }
  </data_table.Table>
}

pub view AddBracket(edit form: Form) {
  fn add() {
    @form.add_row()
    if @form.draft.rows.last() is some(row) { focus_cell(row.id, :name) }
  }

  <button
    type="button"
    id="add-bracket"
    disabled={@form.draft.rows.size >= max_brackets}
    on.click={add()}
  >
    <Icon name={icons.plus}/>"Add a bracket"
  </button>
}

pub fn focus_cell(id: Int, field: Field) { Window.focus("cell-{id}-{field.name}") }
