// The controls that move the parade.
import icons { Icon }
import ../rules/words
import ../state/hold
import ../state/lesson
import ../state/playback { Speed }
import ../state/scene
import ./range_input { RangeInput }

pub view Timeline() {
  live average = lesson.payout.after.average_walker()
  live middle = lesson.payout.after.middle_walker()

  <div class="timeline">
    <div class="track">
      <Mark place={@middle} class="middle"/>
      <Mark place={@average} class="average"/>
      <RangeInput
        aria-label="Walker at the lamp"
        min="1"
        max={lesson.people}
        notch={playback.place + 1}
        on.slide={playback.jump_to(value - 1)}
      />
    </div>
    <p class="clock">
      <strong>{words.clock(playback.place, lesson.people)}</strong>" of {words.parade_minutes}:00"
    </p>
  </div>
  <div class="buttons">
    <PlayButton/>
    <select aria-label="Pace" value={playback.speed} on.change={playback.set_speed(value)}>
      for speed in Speed.all { <option value={speed.name}>{speed.label}</option> }
    </select>
    <div class="stops" role="group" aria-label="Go to a walker">
      <Stop place={0}>"Poorest"</Stop>
      <Stop place={@middle}><i class="middle"></i>"Middle"</Stop>
      <Stop place={@average}><i class="average"></i>"Average"</Stop>
      <Stop place={lesson.people - 1}>"Richest"</Stop>
    </div>
    if scene.shown == :street { <HoldBox/> }
  </div>
}

view PlayButton() {
  <button class="primary" on.click={playback.play_or_pause()}>
    if playback.is_playing {
      <Icon name={icons.pause}/>"Pause"
    } else if playback.is_over or playback.place == 0 {
      <Icon name={icons.play}/>"Start the parade"
    } else {
      <Icon name={icons.play}/>"March on"
    }
  </button>
}

view HoldBox() {
  <label class="hold">
    <input
      type="checkbox"
      checked={hold.held is not none}
      on.change={if checked { hold.take_hold() } else { hold.release() }}
    />
    "Hold the camera"
  </label>
}

view Mark(place: Int, ...i) {
  <i style.left="{100.0 * F64(place) / F64(max(lesson.people - 1, 1))}%" ...></i>
}

view Stop(place: Int, children: view()) {
  <button class="ghost" on.click={playback.glide_to(place)}>children()</button>
}
