import server/scenarios
import ./atlas { Query }
import ./boundaries { Name }
import ./plane { Circle }
import ./samples { amendment_of, at, boundaries_of, boundary, date, drop, map_of, square, tile }

with scenarios

fn names_at(x: plane.Coordinate) -> List<Text> {
  edition = current() else panic("there has been a load")
  query = Query { circle: Circle { center: at(x, 50), radius: 5 }, date: date("2027-01-09") }
  (edition.atlas.look_up(query) else panic("there's one district")).map(it => it.district.label())
}

test "saved data with a repeated ring still opens, and the two rings cancel each other" {
  boundaries = [boundary("west", [square(0, 0, 100), square(0, 0, 100), square(200, 0, 100)])]
  with saved_state.Store = database.open_in("data") {
    atlas = Frozen.of(Atlas.of(boundaries))
    _ = database.change(rules.no_caller(), (state, _) => state.load(boundaries, atlas))
  }

  with saved_state.Store = database.open_in("data") {
    restore()
    expect names_at(50) == [] and names_at(250) == ["council/west"]
  }
}

test "a restart lists districts in order, whatever keys they were saved under" {
  with saved_state.Store = database.open_in("data") {
    database.change(rules.no_caller(), (state, _) => {
      state.edition = 1
      state.boundaries.put(3, boundary("a", [square(0, 0, 100)], :office))
      state.boundaries.put(7, boundary("b", [square(0, 0, 100)]))
      state.boundaries.put(9, boundary("a", [square(0, 0, 100)]))
    })

    restore()
    expect names_at(50) == ["council/a", "council/b", "office/a"]
  }
}

fn State.load_lines(edit self, lines: Str) {
  _ = @load(boundaries_of(lines), Frozen.of(map_of(lines)))
}

fn State.amend_lines(edit self, lines: Str) {
  _ = @amend(amendment_of(lines), boundaries_of(lines))
}

// The editions from which an amendment of this district could be made.
fn State.fresh_editions(self, district: Str) -> List<Int> {
  amendment = amendment_of(drop(district))
  List.filled_by(12, i => i - 2).filter(number => not @is_stale(amendment, number))
}

test "an amendment rewrites the rows that it cuts, and no others" {
  var state = State {}
  state.load_lines(tile("council a", 0) + tile("council b", 10) + tile("council c", 20))
  state.amend_lines(tile("council b", 11, 2022, 2023) + drop("council c"))

  expect state.boundaries.all().keys() == [0, 3, 4, 5]
  expect state.boundaries.all().values()
    == boundaries_of(tile("council a", 0))
      + boundaries_of(tile("council b", 10, 2020, 2022) + tile("council b", 10, 2023))
      + boundaries_of(tile("council b", 11, 2022, 2023))
  expect state.latest()?.atlas.areas.map(area => area.row) == [0, 3, 5, 4]
}

test "an edition is stale for a district once a load or an amendment of it has followed" {
  var state = State {}
  for _ in 0..2 { state.load_lines(tile("council a", 0) + tile("school a", 0)) }

  state.amend_lines(drop("council a"))
  state.amend_lines(tile("office new", 0))
  expect state.fresh_editions("school a") == [2, 3, 4]
  expect state.fresh_editions("council a") == [3, 4]
  expect state.fresh_editions("office new") == [4]

  state.load_lines(tile("school a", 0))
  expect state.fresh_editions("council a") == [5]
}

test "data that was saved before there were amendments was loaded at its latest edition" {
  expect State { edition: 7 }.fresh_editions("council a") == [7]
}

fn council_rename(from: Name, to: Name) -> Rename {
  Rename { district: District { kind: :council, name: from }, name: to }
}

test "a rename rewrites its district's rows in place, and moves it in the index" {
  var state = State {}
  others = tile("council b", 5) + tile("school a", 0)
  state.load_lines(tile("council a", 0, 2020, 2022) + tile("council a", 1, 2024) + others)
  _ = state.rename(council_rename("a", "c"))

  expect state.boundaries.all().values()
    == boundaries_of(tile("council c", 0, 2020, 2022) + tile("council c", 1, 2024))
      + boundaries_of(others)
  expect state.latest()?.atlas.areas.map(area => area.row) == [2, 0, 1, 3]
}

test "a rename needs a district that has boundaries, and a name that has none on any date" {
  var state = State {}
  expect state.rename(council_rename("a", "b")) fails Rejection.unloaded

  state.load_lines(
    tile("council a", 0, 2020, 2022) + tile("council b", 0, 2030) + tile("school c", 0)
  )
  expect state.rename(council_rename("c", "a")) fails Fault { reason: :missing, place: "council/c" }
  expect state.rename(council_rename("c", "c")) fails Fault { reason: :missing, place: "council/c" }
  expect state.rename(council_rename("a", "b")) fails Fault { reason: :taken, place: "council/b" }
  expect state.rename(council_rename("a", "a")) fails Fault { reason: :taken, place: "council/a" }
  expect state.edition == 1

  state.amend_lines(drop("council b"))
  _ = state.rename(council_rename("a", "b"))
  _ = state.rename(council_rename("b", "c"))
  expect state.edition == 4
}

test "a rename makes earlier editions stale for its two names, and for no others" {
  var state = State {}
  state.load_lines(tile("council a", 0) + tile("council b", 10) + tile("school a", 0))
  state.amend_lines(tile("council b", 11))
  _ = state.rename(council_rename("a", "c"))
  expect state.fresh_editions("council a") == [3] and state.fresh_editions("council c") == [3]
  expect state.fresh_editions("council b") == [2, 3]
  expect state.fresh_editions("school a") == [1, 2, 3]
}

test "a district that was saved with a repeated ring can be renamed" {
  var state = State {}
  rings = [square(0, 0, 100), square(0, 0, 100)]
  _ = state.load([boundary("a", rings)], Frozen.of(Atlas.of([boundary("a", rings)])))
  _ = state.rename(council_rename("a", "b"))
  expect state.boundaries.all().values() == [boundary("b", rings)]
}

test "an edition's borders last through renames, until a load or an amendment" {
  var state = State {}
  state.load_lines(tile("council a", 0))
  _ = state.rename(council_rename("a", "b"))
  if each(false, true) {
    state.load_lines(tile("council b", 0))
  } else {
    state.amend_lines(tile("school a", 0))
  }

  expect [2, 3, 4].filter(number => state.has_borders_of(number)) == [3]

  _ = state.rename(council_rename("b", "c"))
  _ = state.rename(council_rename("c", "d"))
  expect [2, 3, 4, 5, 6].filter(number => state.has_borders_of(number)) == [3, 4, 5]
}

type Step = add(u8) | rename

// The limit is enough for any one of these changes, and for a few dozen names.
const small_changes = saved_state.Options { max_change_bytes: 4096 }

fn long_name(number: Int) -> Name { number.zero_pad(100) }

test "what a load has to write doesn't grow with the changes before it" (steps: List<Step>) {
  with saved_state.Store = database.open_in("data", small_changes) {
    database.change(
      rules.no_caller(),
      (state, _) => state.load_lines(tile("council {long_name(0)}", 0)),
    )
    var name = 0
    for i, step in steps {
      match step {
        :add(count) => for j in 0..count % 16 {
          office = "office {long_name(i * 16 + j)}"
          database.change(rules.no_caller(), (state, _) => state.amend_lines(tile(office, 0)))
          database.change(rules.no_caller(), (state, _) => state.amend_lines(drop(office)))
        }
        :rename => {
          database.change(
            rules.no_caller(),
            (state, _) => _ = state.rename(council_rename(long_name(name), long_name(name + 1))),
          )
          name += 1
        }
      }
    }

    database.change(rules.no_caller(), (state, _) => state.load_lines(tile("school a", 0)))
    expect database.state().boundaries.size() == 1
  }
}

test "clearing the record's old entries changes no answer, and keeps those that followed the load" {
  var state = State {}
  state.load_lines(tile("council a", 0) + tile("council b", 10))
  state.amend_lines(tile("council a", 0) + tile("council b", 10))
  state.load_lines(tile("council a", 0) + tile("council b", 10))
  state.amend_lines(drop("council b"))
  for count in [2, 1] {
    expect state.record.size() == count
    expect state.fresh_editions("council a") == [3, 4] and state.fresh_editions("council b") == [4]
    state.clear_old_entries_in(:all)
  }
}
