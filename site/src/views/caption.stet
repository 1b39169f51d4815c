// Says in words what the picture is pointing at.
import ../rules/parade { Income }
import ../rules/words { money }
import ../state/lesson
import ../state/playback

pub view Caption() {
  <div class="caption"><Walker place={playback.place}/></div>
}

view Walker(place: Int) {
  income = lesson.payout.after.incomes[place]

  <p>
    <strong>"{lesson.town.bracket_name(place)} · {money(income)}"</strong>
    " · walker {(place + 1).with_commas()} of {lesson.people.with_commas()}"
  </p>
  <p class="muted">
    if lesson.payout.pot > 0 {
      <Sums before={lesson.town.parade.incomes[place]} after={income}/>
    } else if income == 0 {
      "With no income, this walker casts no shadow."
    } else {
      "This shadow is {words.multiple(F64(income) / lesson.town.parade.mean())} the height of the mean."
    }
  </p>
}

view Sums(before: Income, after: Income) {
  (paid, dividend) = (lesson.rate.tax_on(before), lesson.payout.dividend)

  "{money(before)} (the outline) − {money(paid)} tax + {money(dividend)} dividend"
  if after > before - paid + dividend { " + 1 leftover cent" }
}
