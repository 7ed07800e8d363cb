import server/scenarios
import ./atlas { Query }
import ./plane { Circle }
import ./samples { at, boundary, date, square }

with scenarios

fn names_at(x: plane.Coordinate) -> List<Text> {
  edition = current() else panic("there has been a load")
  query = Query { circle: Circle { center: at(x, 50), radius: 5 }, date: date("2027-01-09") }
  (edition.atlas.look_up(query) else panic("there's one district")).map(it => it.district.label())
}

test "saved data with a repeated ring still opens, and the two rings cancel each other" {
  boundaries = [boundary("west", [square(0, 0, 100), square(0, 0, 100), square(200, 0, 100)])]
  with saved_state.Store = database.open_in("data") {
    atlas = Frozen.of(Atlas.of(boundaries))
    _ = database.change(rules.no_caller(), (state, _) => state.begin_edition(boundaries, atlas))
  }

  with saved_state.Store = database.open_in("data") {
    restore()
    expect names_at(50) == [] and names_at(250) == ["council/west"]
  }
}

test "a restart lists districts in order, whatever keys they were saved under" {
  with saved_state.Store = database.open_in("data") {
    database.change(rules.no_caller(), (state, _) => {
      state.edition = 1
      state.boundaries.put(3, boundary("a", [square(0, 0, 100)], :office))
      state.boundaries.put(7, boundary("b", [square(0, 0, 100)]))
      state.boundaries.put(9, boundary("a", [square(0, 0, 100)]))
    })

    restore()
    expect names_at(50) == ["council/a", "council/b", "office/a"]
  }
}
