import random
import ./model { Plot }
import ./samples { amendment_of, drop, map_of, tile }

fn verdict(map: Str, lines: Str, limits: Limits = Limits {}) -> Text {
  (amendment, before) = (amendment_of(lines), map_of(map))
  vet(amendment, before, none, limits) catch failure {
    return match failure {
      Fault(fault) => "{fault.reason.name} {fault.place}"
      Rejection(reason) => reason.name
    }
  }

  "ok"
}

test "a DROP has to take at least one day away" {
  map = tile("council a", 0, 2020, 2022) + tile("council a", 0, 2024, 2026) + tile("council b", 10)
  for (from, until) in [(2010, 2020), (2022, 2024), (2026, 0)] {
    expect verdict(map, drop("council a", from, until)) == "missing council/a"
  }

  for dates in ["2010-01-01 2020-01-02", "2021-12-31 2024-01-01", "2022-01-01 2024-01-02"] {
    expect verdict(map, "DROP council a {dates};") == "ok"
  }

  expect verdict(map, drop("office a") + drop("school z") + drop("council b")) == "missing school/z"
  expect verdict(map, tile("council c", 50, 2020, 2021) + drop("council c", 2021))
    == "missing council/c"
}

test "the amended map has to have a boundary" {
  expect verdict(tile("council a", 0), drop("council a")) == "empty"
  expect verdict(tile("council a", 0), drop("council a") + drop("office z")) == "missing office/z"
  expect verdict(tile("council a", 0), drop("council a") + tile("council b", 0)) == "ok"
}

test "the amended map may reach a load's limits, and each piece of a boundary counts" {
  map = tile("council a", 0) + tile("council b", 10)
  split = drop("council a", 2022, 2023)
  expect verdict(map, split, Limits { boundaries: 3, corners: 12 }) == "ok"
  expect verdict(map, split, Limits { boundaries: 2, corners: 12 }) == "too_large"
  expect verdict(map, split, Limits { boundaries: 3, corners: 11 }) == "too_large"
  expect verdict(map, split + drop("council b"), Limits { boundaries: 2, corners: 8 }) == "ok"
}

test "an overlap is refused from its earliest new date, even if older ones come before it" {
  map = tile("office a", 0)
    + tile("office b", 5, 2020, 2022)
    + tile("office b", 6, 2022, 2024)
    + tile("office b", 10, 2024, 2026)
    + tile("office b", 5, 2027, 2028)
  for (from, until, reply) in [
    (2010, 2024, "ok"),
    (2027, 2028, "ok"),
    (2021, 0, "overlap office/a office/b 9 0 2024-01-01"),
    (2026, 2028, "overlap office/a office/b 9 0 2026-01-01"),
    (2027, 0, "overlap office/a office/b 9 0 2028-01-01"),
  ] {
    expect verdict(map, tile("office b", 9, from, until)) == reply
  }
}

test "it's the amended map that's judged" {
  map = tile("council a", 0) + tile("council b", 10)
  expect verdict(map, tile("school c", 5) + tile("council a", -5, 2022)) == "ok"
  expect verdict(map, tile("council a", 1, 2022) + tile("council b", 11, 2022)) == "ok"
  expect verdict(map, tile("council a", 1, 2022) + drop("council b", 2021, 2030))
    == "overlap council/a council/b 10 0 2030-01-01"
  expect verdict(map, tile("council d", 50, 2022) + tile("council c", 59))
    == "overlap council/c council/d 59 0 2022-01-01"
  expect verdict(map, tile("council c", 5), Limits { boundaries: 2 }) == "too_large"
}

test "the first pair is named, whatever the dates and whichever district is amended" {
  map = tile("council a", 0) + tile("council n", 100) + tile("council z", 200)
  expect verdict(
    map,
    tile("council m", 100) + tile("council y", 0, 2040) + tile("council y", 1, 2030, 2031),
  ) == "overlap council/a council/y 1 0 2030-01-01"
}

test "an old overlap with one district doesn't excuse a new one with another" {
  map = tile("council a", 0) + tile("council b", 5) + tile("council c", 15)
  expect verdict(map, tile("council b", 6)) == "overlap council/b council/c 15 0 2020-01-01"
}

fn lines_of(plots: [Plot]) -> Text { plots.map(plot => plot.lines()).join("").replace("\n", ";") }

// Its districts are all of one kind, so most have old overlaps, and these begin and end often.
test "a crowded map's verdicts are the plain model's" (seed: u16) {
  var rng = random.new(seed), plots = model.random_plots(edit rng).map(it => Plot { ..it, kind: 0 })
  for _ in 0..30 {
    changes = model.random_changes(edit rng, plots)
    refusals = model.refusals(plots, changes, is_stale: false)
    if refusals.any(it => it.starts_with("ERR clash") or it.starts_with("ERR repeated")) {
      continue
    }

    reply = verdict(lines_of(plots), lines_of(changes))
    expect if refusals.is_empty() { reply == "ok" } else { refusals.has("ERR {reply}") }

    // It's made even if it was refused, as a load could have.
    if reply != "empty" { plots = model.amended(plots, changes) }
  }
}
