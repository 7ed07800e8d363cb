import random
import ./plane { Point }

data Pin { id: Int, place: Point }

Pin is Bounded {
  fn bounds(self) -> Bounds { @place.bounds() }
}

fn random_pins(edit rng: random.Rng) -> List<Pin> {
  var pins = List<Pin>()
  for id in 0..=rng.below(200) {
    pins.push(Pin { id, place: Point { x: rng.below(40) - 20, y: rng.below(40) - 20 } })
  }

  pins
}

fn random_zone(edit rng: random.Rng) -> Zone {
  Zone { bounds: Bounds { west: -3, south: 2, east: 4, north: 2 }, margin: rng.below(20) }
}

test "a search finds what a scan finds" (seed: u16) {
  var rng = random.new(seed)
  pins = random_pins(edit rng)
  zone = random_zone(edit rng)
  expected = pins.filter(pin => zone.meets(pin.bounds()))
  tree = Tree.of(pins)
  expect tree.search(zone).sorted_by(pin => pin.id) == expected
  expect tree.count(zone, pin => pin.id % 2 == 0) == expected.count(pin => pin.id % 2 == 0)
  expect tree.has_any(zone, pin => pin.id == 7) == expected.any(pin => pin.id == 7)
}

test "a search within limits gives up just when it would pass one" (seed: u16) {
  var rng = random.new(seed)
  tree = Tree.of(random_pins(edit rng))
  zone = random_zone(edit rng)
  (found, steps) = (tree.search(zone), tree.steps_in(zone, limit: 9999))
  expect tree.search_within(zone, steps, found.size) == found
  expect tree.search_within(zone, steps - 1, found.size) is none
  if not found.is_empty() {
    expect tree.search_within(zone, steps, found.size - 1) is none
  }

  var plenty = steps, too_few = steps - 1
  outcome: Rehearsal = if found.any(pin => pin.id == 7) { :found } else { :not_found }
  expect tree.rehearse(zone, edit plenty, pin => pin.id == 7) == outcome
  expect tree.rehearse(zone, edit too_few, _ => false) == :out_of_steps
}
