import system { FakeDisk }
import ./readings { Entry }
import ./samples { today, typical }

with Fs, Disk, FileInfo, FileControl = FakeDisk.new()

fn north_with(entry: Entry) -> Basin {
  var north = Basin("North", 12)
  north.record(today, entry)
  north
}

test "what's saved is read back" (entry: Entry) {
  expect load("plant.json").basins.is_empty()
  update("plant.json", (edit plant) => plant.add(north_with(entry)))
  expect load("plant.json").find("North") == north_with(entry)
}

test "two basins can't have the same name" {
  var plant = Plant {}
  plant.add(Basin("North", 12))
  expect plant.add(Basin("NORTH", 8)) fails :name_taken
}

test "a change to a basin that has changed since it was seen is refused" {
  seen = Basin("North", 12)
  var plant = Plant { basins: [Basin("South", 8), seen] }
  plant.replace(seen, north_with(typical))
  expect plant.replace(seen, Basin("North", 15)) fails :changed
  expect plant.basins == [Basin("South", 8), north_with(typical)]
}

test "a damaged file is reported and left alone" {
  saved = json.encode(Plant { basins: [north_with(typical)] })
  damaged = each(
    "",
    saved.replace("]", ""),
    saved.replace(":120", ":1441"),
    saved.replace("60.000", "0"),
    saved.replace(":120}", `:120},"next_minutes":133`),
    saved.replace("mixed_liquor", "mixed"),
    json.encode(Plant { basins: [north_with(typical), Basin("north", 8)] }),
  )

  io.save("plant.json", damaged)
  expect load("plant.json") fails Damaged { .. }
  expect update("plant.json", (edit plant) => plant.add(Basin("South", 8))) fails Damaged { .. }
  expect io.read_text("plant.json") == damaged
}
