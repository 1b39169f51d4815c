import ./rules/camera { place_at }
import ./state/lesson
import ./state/playback
import ./views/stage { Stage }

view Page() {
  <main class="dark">
    <h1>"The Shadow Parade"</h1>
    <Stage/>
    <input
      type="range"
      aria-label="Walker at the lamp"
      min="1"
      max={lesson.people}
      value={place_at(playback.progress, lesson.town.parade) + 1}
      on.input={playback.jump_to(value - 1)}
    />
  </main>
}
