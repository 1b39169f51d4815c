// Says in words what the picture is pointing at.
import ../rules/parade { Income }
import ../rules/shares
import ../rules/words { money, percent }
import ../state/lesson
import ../state/playback
import ../state/scene

pub view Caption() {
  <div class="caption">
    match scene.shown {
      :street => <Walker place={playback.place}/>
      :curve if lesson.payout.after.has_income() => <Holdings count={playback.place + 1}/>
      :curve => {
        <p><strong>"There's no income to share out."</strong></p>
        <p class="muted">"Nobody here casts a shadow."</p>
      }
    }
  </div>
}

view Walker(place: Int) {
  income = lesson.payout.after.incomes[place]

  <p>
    <strong>"{lesson.town.bracket_name(place)} · {money(income)}"</strong>
    " · walker {(place + 1).with_commas()} of {lesson.people.with_commas()}"
  </p>
  <p class="muted">
    if lesson.payout.pot > 0 {
      <Sums before={lesson.town.parade.incomes[place]} after={income}/>
    } else if income == 0 {
      "With no income, this walker casts no shadow."
    } else {
      "This shadow is {words.multiple(lesson.town.parade.times_the_mean(income))} the height of the mean."
    }
  </p>
}

view Sums(before: Income, after: Income) {
  (paid, dividend) = (lesson.rate.tax_on(before), lesson.payout.dividend)

  "{money(before)} (the outline) − {money(paid)} tax + {money(dividend)} dividend"
  if after > before - paid + dividend { " + 1 leftover cent" }
}

view Holdings(count: Int) {
  (held, others) = (shares.of_first(lesson.payout.after, count), lesson.people - count)

  if others == 0 {
    <p>
      <strong>
        "End to end, the shadows come to the town's {money(lesson.payout.after.total())}."
      </strong>
    </p>
    <p class="muted">"Move back along the curve to see who holds what share."</p>
  } else {
    poorest = percent(F64(count) / F64(lesson.people))
    <p><strong>"The poorest {poorest} hold {percent(held)} of the income."</strong></p>
    <p class="muted">
      if others == 1 {
        "The last walker holds {percent(1.0 - held)}."
      } else {
        "The other {others.with_commas()} of {lesson.people.with_commas()} hold {percent(1.0 - held)}."
      }
    </p>
  }
}
