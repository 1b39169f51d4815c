// The town in numbers, for reading after the show.
import extra/data_table { column }
import ../rules/ledger { Line }
import ../rules/parade { Parade }
import ../rules/shares
import ../rules/words { exact_money, money, percent }
import ../state/lesson

// Stands for a share where there's no income to share.
const dash = "—"

table Measure | label: Str {
  poorest     | "The poorest walker"
  middle      | "The middle walker"
  richest     | "The richest walker"
  poorer_half | "The poorer half holds"
  top_percent | "The richest 1% hold"
  gini        | "Gini coefficient"
}

fn reading(measure: Measure, parade: Parade) -> Text {
  match measure {
    :poorest => money(parade.incomes[0])
    :middle => money(parade.incomes[parade.middle_walker()])
    :richest => money(parade.incomes[parade.people() - 1])
    :poorer_half | :top_percent | :gini if not parade.has_income() => dash
    :poorer_half => percent(shares.below(parade, 0.5))
    :top_percent => percent(shares.between(parade, 0.99, 1.0))
    :gini => shares.gini(parade).to_fixed(3)
  }
}

pub view Figures() {
  <section class="figures panel">
    <h2>"{lesson.town.census.name} in numbers"</h2>
    <dl class="measures">
      for measure in Measure.all { <Figure measure={measure}/> }
    </dl>
    <Brackets/>
    <Estimates/>
  </section>
}

view Estimates() {
  open = lesson.town.census.brackets.filter(bracket => bracket.to is none)
  names = open.map(bracket => "“{bracket.name}”").join(", ")

  if not open.is_empty() {
    <p class="estimates muted">
      "The incomes in {names} are estimated from {if open.size == 1 { "the" } else { "each" }} "
      "bracket's mean, since it's open at the top."
    </p>
  }
}

view Figure(measure: Measure) {
  live untaxed = reading(measure, lesson.town.parade)

  <div>
    <dt>{measure.label}</dt>
    <dd class="now">{reading(measure, lesson.payout.after)}</dd>
    <dd class="was muted">
      if lesson.payout.pot > 0 { "was {@untaxed}" } else { "with no tax" }
    </dd>
  </div>
}

view Brackets() {
  live columns = [
    column("name", "Bracket"),
    column("people", "People"),
    column("before", "Mean before"),
    column("after", "Mean after"),
    column("change", "Change"),
    column("share", "Share after"),
  ]
  live lines = ledger.lines(lesson.town, lesson.payout.after)
  live table =
    data_table.table(@lines, line => "{line.id}", @columns, default_sort: "before", is_paged: false)

  <data_table.Table table={@table} label="What each bracket gets">
    view cell(line, field) { {cell_text(line, field)} }
  </data_table.Table>
}

fn cell_text(line: Line, field: Str) -> Text {
  match field {
    "people" => line.people.with_commas()
    "before" => exact_money(line.before)
    "after" => exact_money(line.after)
    "change" => words.change(line.change)
    "share" => line.share.map(percent) else dash
    else => line.name
  }
}
