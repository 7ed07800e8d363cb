import ./samples { amendment_of, drop, map_of, tile }

fn verdict(map: Str, lines: Str, limits: Limits = Limits {}) -> Text {
  (amendment, before) = (amendment_of(lines), map_of(map))
  vet(amendment, before, limits) catch failure {
    return match failure {
      Fault(fault) => "{fault.reason.name} {fault.place}"
      Rejection(reason) => reason.name
    }
  }

  "ok"
}

test "a DROP has to take at least one day away" {
  map = tile("council a", 0, 2020, 2022) + tile("council a", 0, 2024, 2026) + tile("council b", 10)
  for (from, until) in [(2010, 2020), (2022, 2024), (2026, 0)] {
    expect verdict(map, drop("council a", from, until)) == "missing council/a"
  }

  for dates in ["2010-01-01 2020-01-02", "2021-12-31 2024-01-01", "2022-01-01 2024-01-02"] {
    expect verdict(map, "DROP council a {dates};") == "ok"
  }

  expect verdict(map, drop("office a") + drop("school z") + drop("council b")) == "missing school/z"
  expect verdict(map, tile("council c", 50, 2020, 2021) + drop("council c", 2021))
    == "missing council/c"
}

test "the amended map has to have a boundary" {
  expect verdict(tile("council a", 0), drop("council a")) == "empty"
  expect verdict(tile("council a", 0), drop("council a") + drop("office z")) == "missing office/z"
  expect verdict(tile("council a", 0), drop("council a") + tile("council b", 0)) == "ok"
}

test "the amended map may reach a load's limits, and each piece of a boundary counts" {
  map = tile("council a", 0) + tile("council b", 10)
  split = drop("council a", 2022, 2023)
  expect verdict(map, split, Limits { boundaries: 3, corners: 12 }) == "ok"
  expect verdict(map, split, Limits { boundaries: 2, corners: 12 }) == "too_large"
  expect verdict(map, split, Limits { boundaries: 3, corners: 11 }) == "too_large"
  expect verdict(map, split + drop("council b"), Limits { boundaries: 2, corners: 8 }) == "ok"
}
