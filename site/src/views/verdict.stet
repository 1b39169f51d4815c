// The point of the whole parade, in words.
import ../rules/words
import ../state/lesson

pub view Verdict() {
  live place = lesson.payout.after.average_walker()
  live is_whole = lesson.town.parade.total() % lesson.people == 0
  live mean =
    (if @is_whole { "" } else { "about " }) + words.nearest_money(lesson.town.parade.mean())

  <section class="verdict panel">
    <h2>"The average walker arrives at"</h2>
    <p class="time">
      <strong>{words.clock(@place, lesson.people)}</strong>" of a one-hour parade"
    </p>
    <p class="reason">
      if @place == 0 {
        "Everyone has exactly the mean of {@mean}, so the first walker reaches it."
      } else if lesson.payout.pot == lesson.town.parade.total() {
        "Everyone is within a cent of the mean of {@mean}, so only leftover cents set the time."
      } else {
        share = words.percent(F64(@place) / F64(lesson.people))
        "That's after {@place.with_commas()} of {lesson.people.with_commas()} people ({share}) "
        "with less than the mean of {@mean}."
      }
    </p>
  </section>
}
