// The plant's basins, and the file that they're kept in.
import io
import json { Json }
import unicode
import ./basin { Basin }

pub type Plant { pub readonly basins: List<Basin> = [] }
  claim every method {
    if names_differ(old @basins) { names_differ(@basins) }
  }

  // No basin is removed or renamed, and none loses a day.
  claim every method {
    @basins.size >= (old @basins).size and every at, was in old @basins { @basins[at].follows(was) }
  }

// A basin is picked by its name, so a change would otherwise land in its namesake.
spec fn names_differ(basins: [Basin]) -> Bool {
  every later in 0..basins.size {
    every at in 0..later {
      unicode.name_key(basins[at].name) != unicode.name_key(basins[later].name)
    }
  }
}

Plant is Json { is_saved = true }

// Why a change wasn't made.
pub table Refusal | message: Str {
  name_taken      | "There's already a basin with that name."
  changed         | "This basin was changed at another console meanwhile. Please look again."
}

pub data Damaged { problem: Text }

pub fn Plant.find(self, name: Str) -> Basin? {
  claim (result is none) == every basin in @basins { basin.name != name }
  claim if result is some(found) {
    found.name == name and any basin in @basins { identical(basin, found) }
  }

  @basins.first_where(each => each.name == name)
}

pub fn Plant.has_name_like(self, name: Str) -> Bool {
  @basins.any(each => unicode.name_key(each.name) == unicode.name_key(name))
}

pub fn Plant.add(edit self, take basin: Basin) {
  claim fails
    == any was in old @basins { unicode.name_key(was.name) == unicode.name_key(basin.name) }
  claim identical(@basins, if fails { old @basins } else { old @basins + [basin] })

  if @has_name_like(basin.name) { fail Refusal.name_taken }
  @basins.push(basin)
}

// Stores a changed basin, unless it's no longer as the operator saw it. So nobody overwrites an
// entry that they haven't seen, or accepts a plan from readings that have since been corrected.
pub fn Plant.replace(edit self, seen: Basin, take changed: Basin) {
  proved require changed.follows(seen)
  claim fails == not (old @basins).has(seen)
  claim @basins.size == (old @basins).size
  claim every at, was in old @basins { was == seen or identical(@basins[at], was) }
  claim if fails { identical(self, old self) }

  // The changed basin is the one that's stored, and that its name finds from now on.
  claim if (old @basins).find(seen) is some(at) { identical(@basins[at], changed) }
  claim if succeeds and names_differ(old @basins) {
    @find(seen.name) is some(stored) and identical(stored, changed)
  }

  at = @basins.find(seen) else fail Refusal.changed
  @basins[at] = changed
}

pub fn load(path: Path) -> Plant {
  claim if succeeds { names_differ(result.basins) }

  saved = io.read(path) catch io.Error { reason: :missing, .. } { return Plant {} }
  decode(saved)
}

// Applies a change to what the file holds now, while other consoles wait.
pub fn update(path: Path, change: readonly fn(edit Plant) fails Refusal) {
  io.update(path, contents => {
    var plant = if contents is some(saved) { decode(saved) } else { Plant {} }
    change(edit plant)
    "{json.encode(plant)}\n".into_bytes()
  })
}

fn decode(saved: [u8]) -> Plant {
  claim if succeeds { names_differ(result.basins) }

  plant = json.decode_saved<Plant>(saved) catch e { fail Damaged { problem: "{e}" } }
  if repeated_name(plant.basins) is some(name) {
    fail Damaged { problem: "more than one basin is named {name}" }
  }

  plant
}

fn repeated_name(basins: [Basin]) -> Text? {
  claim (result is none) == names_differ(basins)

  var keys = Set<Text>()
  for at, basin in basins {
    invariant names_differ(basins[..at])
    invariant every key: Text {
      keys.has(key) == any earlier in 0..at { unicode.name_key(basins[earlier].name) == key }
    }

    if not keys.add(unicode.name_key(basin.name)) { return basin.name }
  }

  none
}
