import server/scenarios
import ./atlas { Query }
import ./plane { Circle }
import ./samples { at, boundary, date, square }

with scenarios

fn names_at(x: plane.Coordinate) -> List<Text> {
  edition = current() else panic("there has been a load")
  query = Query { circle: Circle { center: at(x, 50), radius: 5 }, date: date("2027-01-09") }
  (edition.atlas.look_up(query) else panic("there's one district")).map(it => it.district.label())
}

test "saved data with a repeated ring still opens, and the two rings cancel each other" {
  boundaries = [boundary("west", [square(0, 0, 100), square(0, 0, 100), square(200, 0, 100)])]
  with saved_state.Store = database.open_in("data") {
    atlas = Frozen.of(Atlas.of(boundaries))
    _ = database.change(rules.no_caller(), (state, _) => state.begin_edition(boundaries, atlas))
  }

  with saved_state.Store = database.open_in("data") {
    restore()
    expect names_at(50) == [] and names_at(250) == ["council/west"]
  }
}
