// Choosing, inventing and sharing a town.
import browser
import icons { Icon }
import widgets/toasts
import ../rules/census { Census }
import ../rules/towns
import ../state/lesson
import ../state/shelf
import ./editor { Editor }

pub view TownBar() {
  // The editor keeps to the town that it opened, since Back can change the one that's on show.
  var editing: Census? = none

  <div class="town-bar">
    <TownChoice/>
    <button on.click={@editing = lesson.town.census}>
      <Icon name={icons.pencil}/>"Edit the town"
    </button>
    <button on.click={lesson.visit(towns.invent(Random.below(1_000_000_000)))}>
      <Icon name={icons.dices}/>"Invent a town"
    </button>
    <button class="ghost" on.click={copy_link()}><Icon name={icons.link}/>"Copy link"</button>
  </div>
  if @editing is some(town) {
    <Editor town={town} on.close={@editing = none}/>
  }
}

view TownChoice() {
  live known = towns.samples + shelf.towns
  live choices = if @known.has(lesson.town.census) { @known } else { @known + [lesson.town.census] }

  <select
    aria-label="Town"
    value={@choices.find(lesson.town.census) else 0}
    on.change={lesson.visit(@choices[value])}
  >
    for position, choice in @choices key position {
      <option value={position}>
        {if shelf.towns.has(choice) { "{choice.name} (saved)" } else { choice.name }}
      </option>
    }
  </select>
}

action copy_link() {
  skip if running

  // The address is what's copied, so it has to name the town that's on show.
  if lesson.has_broken_link { lesson.visit(lesson.town.census) }

  if await Clipboard.write(window.location.href) {
    toasts.show("Copied a link to {lesson.town.census.name}.", kind: :success)
  } else {
    toasts.show("This browser wouldn't copy it. The address bar has the same link.", kind: :warning)
  }
}
