// Why sorting by `comes_before` puts walls in order: it compares two fractions, and then two more.
part of overlap

// Positive if the second wall leans further east, for each row that it rises.
spec fn lean(west: Wall, east: Wall) -> Int { east.run() * west.rise() - west.run() * east.rise() }

spec fn precedes(a: Wall, b: Wall, row: Int) -> Bool {
  exact_gap(a, b, row) > 0 or (exact_gap(a, b, row) == 0 and lean(a, b) > 0)
}

proof fn walls_can_be_sorted(walls: [Wall], row: Int) {
  claim is_strict_weak_order(walls, (a, b) => precedes(a, b, row))

  prove every a in walls {
    every b in walls {
      every c in walls {
        not precedes(a, c, row) or precedes(a, b, row) or precedes(b, c, row)
      }
    }
  } by {
    precedes_is_an_order(a, b, c, row)
  }
}

proof fn precedes_is_an_order(a: Wall, b: Wall, c: Wall, row: Int) {
  claim if precedes(a, c, row) { precedes(a, b, row) or precedes(b, c, row) }

  fractions_keep_order(
    exact_x(a, row),
    a.rise(),
    exact_x(b, row),
    b.rise(),
    exact_x(c, row),
    c.rise(),
  )
  fractions_keep_order(a.run(), a.rise(), b.run(), b.rise(), c.run(), c.rise())
}

proof fn fractions_keep_order(a: Int, a_scale: Int, b: Int, b_scale: Int, c: Int, c_scale: Int) {
  require a_scale > 0, b_scale > 0, c_scale > 0

  spec a_to_b = b * a_scale - a * b_scale
  spec b_to_c = c * b_scale - b * c_scale
  spec a_to_c = c * a_scale - a * c_scale
  claim if a_to_b <= 0 and b_to_c <= 0 {
    a_to_c <= 0 and (a_to_c == 0) == (a_to_b == 0 and b_to_c == 0)
  }

  // Over a common denominator, the two steps add up to the whole.
  prove a_to_c * b_scale == a_to_b * c_scale + b_to_c * a_scale
}
