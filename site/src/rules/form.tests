import ./towns { millbrook }

fn use_table(edit form: Form, text: Str) {
  form.pasted.text = text
  form.fill(form.pasted.to_rows())
}

test "a name or a table's text is a change, but not to the rows" {
  var form = Form(millbrook)
  if each(false, true) { form.clear() }
  expect form.changes() == :nothing
  if each(false, true) { form.draft.name = "Ours" } else { form.pasted.town_mean = "9" }
  expect form.changes() == :other
  form.add_row()
  expect form.changes() == :rows
}

test "it's an edit of the opened town, until a table or Start from nothing replaces the rows" {
  var form = Form(millbrook)
  (form.draft.name, form.draft.rows[0].people) = ("Ours", "41")
  expect form.is_edit_of(millbrook) and not form.is_edit_of(form.submit())
  if each(false, true) { form.clear() } else { use_table(edit form, "Under $10\t5") }
  expect not form.is_edit_of(millbrook)
}

test "a mistake that's typed after a table is shown at once only if the table had one too" {
  (text, is_shown) = each(("Under $10\t5", false), ("$10+\t5", true))
  var form = Form(millbrook)
  use_table(edit form, text)
  form.draft.rows[0].people = "many"
  expect (form.shown_problem() is not none) == is_shown
}
