import ./samples { typical }

test "each reading is averaged by itself" {
  other = Entry {
    volume: 5000,
    mixed_liquor: 2000,
    return_solids: 8500,
    effluent_solids: 15,
    effluent_flow: 0,
    pump_flow: 30,
    pump_minutes: 100,
  }

  readings = Readings {
    volume: 4500.0,
    mixed_liquor: 2500.0,
    return_solids: 8000.0,
    effluent_solids: 12.5,
    effluent_flow: 5000.0,
    waste_flow: 85.0,
  }

  expect average([typical, other]) == Average { readings, days_used: 2 }
}

test "a missing or nonpositive concentration leaves the whole day out" {
  bad: Amount? = each(none, Amount(0), Amount(-5))
  larger = Entry { ..typical, volume: 9000 }
  spoiled = each(
    Entry { ..larger, mixed_liquor: bad },
    Entry { ..larger, return_solids: bad },
    Entry { ..larger, effluent_solids: bad },
  )

  expect average([spoiled, typical, spoiled]) == average([typical])
  expect average([spoiled]) is none
}

expect average([]) is none
