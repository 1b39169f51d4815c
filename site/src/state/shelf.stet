// The towns that have been entered in this browser. No two of them share a name.
import storage
import ../rules/census { Census }

live saved = storage.slot("towns", List<Census>())

pub live towns = @saved.value

pub fn named(name: Str) -> Census? { @towns.first_where(town => town.name == name) }

pub fn keep(town: Census) {
  @saved.change(kept => {
    kept.retain(other => other.name != town.name)
    kept.push(copy town)
  })
}

pub fn forget(town: Census) { @saved.change(kept => kept.retain(other => other != town)) }
