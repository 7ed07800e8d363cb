import random
import ./plane { Coordinate, Radius }
import ./samples { at, boundary, date, model_contains, scribble, square }

fn find(
  atlas: Atlas,
  x: Coordinate,
  y: Coordinate,
  radius: Radius,
  on: Str = "2027-01-09",
) -> Text {
  matches = atlas.look_up(Query { circle: Circle { center: at(x, y), radius }, date: date(on) })
    else return "too wide"
  matches.map(found => "{found.presence.name} {found.district.name}").join(", ")
}

test "a point on a border is in one district, and a circle that reaches it names both" {
  atlas = Atlas.of([boundary("west", [square(0, 0, 100)]), boundary("east", [square(100, 0, 100)])])
  expect find(atlas, 99, 50, 0) == "certain west"
  expect find(atlas, 100, 50, 0) == "certain east"
  expect find(atlas, 90, 50, 9) == "certain west"
  expect find(atlas, 90, 50, 10) == "possible west, possible east"
  expect find(atlas, 210, 50, 9) == ""
  expect find(atlas, 210, 50, 11) == "possible east"
  expect find(atlas, 100, 50, 1000) == "possible west, possible east"
}

test "a hole belongs to the district that fills it, and an island to its own" {
  atlas = Atlas.of([
    boundary("shire", [
      square(0, 0, 90),
      square(30, 30, 30),
      square(40, 40, 10),
      square(200, 0, 9),
    ]),
    boundary("city", [square(30, 30, 30), square(40, 40, 10)]),
  ])
  expect find(atlas, 10, 10, 5) == "certain shire"
  expect find(atlas, 35, 35, 4) == "certain city"
  expect find(atlas, 30, 45, 0) == "certain city"
  expect find(atlas, 60, 45, 0) == "certain shire"
  expect find(atlas, 45, 45, 4) == "certain shire"
  expect find(atlas, 204, 4, 0) == "certain shire"
  expect find(atlas, 150, 4, 0) == ""
}

test "a border moves at the start of its date" {
  atlas = Atlas.of([
    boundary("old", [square(0, 0, 10)], until: "2027-04-01"),
    boundary("new", [square(0, 0, 10)], from: "2027-04-01"),
  ])
  expect find(atlas, 5, 5, 0, "2019-12-31") == ""
  expect find(atlas, 5, 5, 0, "2020-01-01") == "certain old"
  expect find(atlas, 5, 5, 0, "2027-03-31") == "certain old"
  expect find(atlas, 5, 5, 0, "2027-04-01") == "certain new"
  expect find(atlas, 5, 5, 0, "9999-12-31") == "certain new"
}

test "an answer is true of every point in the circle" (seed: u16) {
  var rng = random.new(seed), all = List<Boundary>()
  for i in 0..12 { all.push(boundary("d{i}", scribble(edit rng, 20))) }

  atlas = Atlas.of(all)
  circle = Circle { center: at(rng.below(25) - 2, rng.below(25) - 2), radius: rng.below(4) }
  matches = atlas.look_up(Query { circle, date: date("2027-01-09") }) else panic("there are 12")
  for each in all {
    presence = matches.first_where(found => found.district == each.district)?.presence
    if circle.radius == 0 { expect presence != :possible }

    for dx in -3..=3 {
      for dy in -3..=3 {
        if dx * dx + dy * dy > circle.radius * circle.radius { continue }
        is_inside = model_contains(each.rings, at(circle.center.x + dx, circle.center.y + dy))
        expect if is_inside { presence is not none } else { presence != :certain }
      }
    }
  }
}
