import random
import ./plane { Point }

data Pin { id: Int, place: Point }

Pin is Bounded {
  fn bounds(self) -> Bounds { @place.bounds() }
}

test "a search finds what a scan finds" (seed: u16) {
  var rng = random.new(seed), pins = List<Pin>()
  for id in 0..=rng.below(200) {
    pins.push(Pin { id, place: Point { x: rng.below(40) - 20, y: rng.below(40) - 20 } })
  }

  zone = Zone { bounds: Bounds { west: -3, south: 2, east: 4, north: 2 }, margin: rng.below(20) }
  expected = pins.filter(pin => zone.meets(pin.bounds()))
  tree = Tree.of(pins)
  expect tree.search(zone).sorted_by(pin => pin.id) == expected
  expect tree.count(zone, pin => pin.id % 2 == 0) == expected.count(pin => pin.id % 2 == 0)
  expect tree.has_any(zone, pin => pin.id == 7) == expected.any(pin => pin.id == 7)
}
