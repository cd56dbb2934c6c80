// The plant's basins, and the file that they're kept in.
import io
import json { Json }
import unicode
import ./basin { Basin }

pub type Plant { pub readonly basins: List<Basin> = [] }

Plant is Json { is_saved = true }

// Why a change wasn't made.
pub table Refusal | message: Str {
  name_taken      | "There's already a basin with that name."
  changed         | "This basin was changed at another console meanwhile. Please look again."
}

pub data Damaged { problem: Text }

pub fn Plant.find(self, name: Str) -> Basin? { @basins.first_where(each => each.name == name) }

pub fn Plant.has_name_like(self, name: Str) -> Bool {
  @basins.any(each => unicode.name_key(each.name) == unicode.name_key(name))
}

pub fn Plant.add(edit self, take basin: Basin) {
  if @has_name_like(basin.name) { fail Refusal.name_taken }
  @basins.push(basin)
}

// Stores a changed basin, unless it's no longer as the operator saw it. So nobody overwrites an
// entry that they haven't seen, or accepts a plan from readings that have since been corrected.
pub fn Plant.replace(edit self, seen: Basin, take changed: Basin) {
  claim fails == not (old @basins).has(seen)
  claim @basins.size == (old @basins).size
  claim every at, was in old @basins { was == seen or identical(@basins[at], was) }

  at = @basins.find(seen) else fail Refusal.changed
  @basins[at] = changed
}

pub fn load(path: Path) -> Plant {
  saved = io.read(path) catch io.Error { reason: :missing, .. } { return Plant {} }
  decode(saved)
}

// Applies a change to what the file holds now, while other consoles wait.
pub fn update(path: Path, change: readonly fn(edit Plant) fails Refusal) {
  io.update(path, contents => {
    var plant = if contents is some(saved) { decode(saved) } else { Plant {} }
    change(edit plant)
    "{json.encode(plant)}\n".into_bytes()
  })
}

fn decode(saved: [u8]) -> Plant {
  json.decode_saved<Plant>(saved) catch e { fail Damaged { problem: "{e}" } }
}
