import system { FakeDisk }
import ./readings { Entry }
import ./samples { today, typical }
import ./schedule

with Fs, Disk, FileInfo, FileControl = FakeDisk.new()

fn north_with(entry: Entry) -> Basin {
  var north = Basin("North", 12)
  north.record(today, entry)
  north
}

test "what's saved is read back" (entry: Entry) {
  expect load("plant.json").basins.is_empty()
  update("plant.json", (edit plant) => plant.add(north_with(entry)))
  expect load("plant.json").find("North") == north_with(entry)
}

test "two basins can't have the same name" {
  var plant = Plant {}
  plant.add(Basin("North", 12))
  expect plant.add(Basin("NORTH", 8)) fails :name_taken
}

test "a change to a basin that has changed since it was seen is refused" {
  seen = Basin("North", 12)
  var plant = Plant { basins: [Basin("South", 8), seen] }
  plant.replace(seen, north_with(typical))
  expect plant.replace(seen, Basin("North", 15)) fails :changed
  expect plant.basins == [Basin("South", 8), north_with(typical)]
}

test "a damaged file is reported and left alone" {
  saved = json.encode(Plant { basins: [north_with(typical)] })
  damaged = each(
    "",
    saved.replace("]", ""),
    saved.replace(":120", ":1441"),
    saved.replace("60.000", "0"),
    saved.replace(":120}", `:120},"next_minutes":133`),
    saved.replace("mixed_liquor", "mixed"),
    saved.replace(`"timer_step":1`, `"timer_step":0`),
    saved.replace(`"timer_step":1`, `"timer_step":7`),
    json.encode(Plant { basins: [north_with(typical), Basin("north", 8)] }),
  )

  io.save("plant.json", damaged)
  expect load("plant.json") fails Damaged { .. }
  expect update("plant.json", (edit plant) => plant.add(Basin("South", 8))) fails Damaged { .. }
  expect io.read_text("plant.json") == damaged
}

test "a file whose schedule breaks its rules is damaged" {
  var north = north_with(typical)
  north.set_target(10)
  north.accept_schedule(today, schedule.Schedule(north.plan_tomorrow(today), 3))
  north.record_as_scheduled(samples.days_ago(-2))
  saved = json.encode(Plant { basins: [north] })
  expect decode(saved).basins == [north]

  (was, now) = each(
    (`"minutes":145`, `"minutes":146`),
    (`60.000,"minutes":132`, `60.000,"minutes":131`),
    (`"2027-01-07":`, `"2027-01-08":`),
    (`146,"made_on":"2027-01-04"`, `146,"made_on":"2027-01-06"`),
    (`"pump_only":{"2027-01-05"`, `"pump_only":{"2027-01-04"`),
    (":120}", `:120},"next_minutes":132`),
  )

  expect decode(saved.replace(was, now)) fails Damaged { .. }
}
