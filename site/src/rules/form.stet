// All that the editor holds while it's open, and what follows from that.
import ./census { Census }
import ./draft { Draft, Problem }
import ./pasting { Filling, Pasted }

// Where the rows came from, however they've been typed over since. A table's `notes` say what was
// done to it.
type Origin = opened_town | nothing | table(notes: List<Text>)

// What would be lost with the form. It's `rows` if they're neither the opened town's nor blank,
// and `other` for any lesser change, such as to the name or to a table's text.
pub type Changes = nothing | other | rows

// `shows_problem` starts false, so that nobody is told off for a form that they haven't finished.
pub type Form {
  pub draft: Draft,
  pub pasted: Pasted = Pasted {},
  opened: Census,
  origin: Origin = :opened_town,
  shows_problem: Bool = false,
}

pub fn Form.new(town: Census) -> Form { Form { draft: Draft.of(town), opened: town } }

pub fn Form.changes(self) -> Changes {
  (as_opened, blank) = (Draft.of(@opened), Draft.blank())
  if @draft.rows != as_opened.rows and @draft.rows != blank.rows { return :rows }

  start = if @origin == :opened_town { as_opened } else { blank }
  if @draft == start and @pasted == Pasted {} { :nothing } else { :other }
}

// Only an edit of a saved town may replace it without a question.
pub fn Form.is_edit_of(self, saved: Census) -> Bool { @origin == :opened_town and @opened == saved }

pub fn Form.notes(self) -> List<Text> {
  if @origin is :table(notes) { notes } else { [] }
}

pub fn Form.shown_problem(self) -> Problem? {
  if @shows_problem { @draft.first_problem() } else { none }
}

// Fails with the first problem, and shows the problems from then on.
pub fn Form.submit(edit self) -> Census {
  @draft.to_census() catch problem {
    @shows_problem = true
    fail problem
  }
}

pub fn Form.add_row(edit self) {
  @draft.add_row()
  @shows_problem = false
}

// If a table's rows can't be lined up yet, that's said at once.
pub fn Form.fill(edit self, filling: Filling) {
  // So a table never replaces a saved town unasked, not even the one that was opened.
  claim every saved: Census { not @is_edit_of(saved) }

  (@draft.rows, @origin) = (filling.rows, :table(filling.notes))
  @shows_problem = @draft.first_problem() is not none
}

pub fn Form.clear(edit self) {
  self = Form { draft: Draft.blank(), opened: @opened, origin: :nothing }
}
