// The two sliders, and the accounts that show where the money went.
import ../rules/sliders
import ../rules/tax { Percent }
import ../rules/words { exact_money, money }
import ../state/lesson
import ./range_input { RangeInput }

const most_dividend_notches = 200

pub view PolicyPanel() {
  <section class="policy panel">
    <h2>"Tax it, and share it out"</h2>
    <TaxSlider/>
    <DividendSlider/>
    <Accounts/>
    <Moral/>
  </section>
}

view TaxSlider() {
  live shown = words.percent(lesson.rate.share())

  <label>
    <span class="setting">"Flat tax "<b>{@shown}</b></span>
    <RangeInput
      aria-label="Flat tax"
      aria-valuetext={@shown}
      min="0"
      max="100"
      notch={sliders.tax_notch(lesson.rate)}
      on.slide={lesson.enact(:tax(Percent.of(value) else return))}
    />
  </label>
}

// The slider counts in round sums, and its last notch is the first that takes the town's all.
view DividendSlider() {
  live most = lesson.town.parade.total().ceil_div(lesson.people)
  live step = words.round_step(@most, most_dividend_notches)
  live last = @most.ceil_div(@step)
  live shown = money(lesson.payout.dividend)

  <label>
    <span class="setting">"Equal dividend "<b>{@shown}</b></span>
    <RangeInput
      aria-label="Equal dividend"
      aria-valuetext={@shown}
      min="0"
      max={@last}
      notch={sliders.dividend_notch(lesson.payout.dividend, lesson.rate, @step, @last)}
      on.slide={lesson.enact(:dividend(value * @step))}
    />
  </label>
}

view Accounts() {
  live fortunes = tax.fortunes(lesson.town.parade, lesson.payout.after)

  <dl class="accounts">
    <div><dt>"Total before "</dt><dd>{exact_money(lesson.town.parade.total())}</dd></div>
    <div><dt>"Total after "</dt><dd>{exact_money(lesson.payout.after.total())}</dd></div>
    <div><dt>"Tax collected "</dt><dd>{exact_money(lesson.payout.pot)}</dd></div>
    <div><dt>"Leftover cents "</dt><dd>{lesson.payout.leftover_cents.with_commas()}</dd></div>
    <div><dt>"People who gain "</dt><dd>{@fortunes.gainers.with_commas()}</dd></div>
    <div><dt>"People who lose "</dt><dd>{@fortunes.losers.with_commas()}</dd></div>
  </dl>
  <p class="muted rule">
    "Each tax is rounded up to a cent. Cents that won't divide equally go one each to the last "
    "walkers, so nobody changes place."
  </p>
}

view Moral() {
  live is_unmoved = lesson.payout.after.average_walker() == lesson.town.parade.average_walker()
  live strays = tax.strays(lesson.town.parade, lesson.payout.after)

  <p class="moral">
    if lesson.payout.pot == 0 {
      "Drag either slider. All the tax is paid back out, so the other one follows."
    } else if lesson.rate.part == lesson.rate.whole {
      "Everything is shared, so everyone is within a cent of the mean."
      if lesson.payout.leftover_cents > 0 { " Only those with a leftover cent reach it." }
    } else if @is_unmoved {
      "Shadows move toward the mean without crossing it, so the average walker arrives at the same time."
    } else {
      "Rounding to cents has tipped someone across the mean, which moves the average walker."
    }
    if @strays > 0 {
      " The rounding leaves {@strays.with_noun("person", "people")} slightly further from the mean than they began."
    }
  </p>
}
