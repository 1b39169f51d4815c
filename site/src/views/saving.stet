// The two ways in which the editor changes the saved towns. Each returns false if the editor should
// stay open.
import widgets/toasts
import ../rules/census { Census }
import ../rules/form { Form }
import ../rules/towns
import ../state/lesson
import ../state/shelf
import ./questions { may_forget, may_replace_saved }

// A sample is listed already, so it's only shown.
pub fn save_and_show(entered: Census, form: Form) -> Bool {
  if not towns.samples.has(entered) {
    if not await may_save(entered, form) { return false }
    shelf.keep(entered)
  }

  lesson.visit(entered)
  true
}

fn may_save(entered: Census, form: Form) -> Bool {
  // Another tab may have saved a town of this name, without this one hearing of it.
  shelf.reload()
  namesake = shelf.named(entered.name) else return true
  if namesake == entered or form.is_edit_of(namesake) { return true }
  await may_replace_saved(entered.name)
}

pub fn forget(town: Census, has_changes: Bool) -> Bool {
  if not await may_forget(town.name, has_changes) { return false }
  if not shelf.forget(town) {
    toasts.show("This browser wouldn't forget {town.name}, so it's still saved.", kind: :warning)
    return false
  }

  lesson.visit(towns.millbrook)
  true
}
