// Why no point is missed within one band of rows.
part of overlap

// `scaled_x` and `gap_to`, in arithmetic that can't overflow.
spec fn exact_x(wall: Wall, row: Int) -> Int {
  wall.bottom.x * wall.rise() + (row - wall.bottom.y) * wall.run()
}

spec fn exact_gap(west: Wall, east: Wall, row: Int) -> Int {
  exact_x(east, row) * west.rise() - exact_x(west, row) * east.rise()
}

// The x of the first point that's on the wall or east of it.
spec fn column(wall: Wall, row: Int) -> Int {
  (exact_x(wall, row) + wall.rise() - 1).floor_div(wall.rise())
}

// Whether the wall's line, however far it goes on, is east of the point.
spec fn passes_east(wall: Wall, point: Point) -> Bool {
  exact_x(wall, point.y) > point.x * wall.rise()
}

spec fn stays_west(west: Wall, east: Wall, first: Int, last: Int) -> Bool {
  exact_gap(west, east, first) >= 0 and exact_gap(west, east, last) >= 0
}

// ## Two walls

// Walls are straight, so the gap in any row is between the gaps at the band's two ends.
proof fn gap_is_between(west: Wall, east: Wall, first: Int, last: Int, row: Int) {
  require first <= row <= last

  claim min(exact_gap(west, east, first), exact_gap(west, east, last))
    <= exact_gap(west, east, row)
    <= max(exact_gap(west, east, first), exact_gap(west, east, last))

  spec slope = lean(west, east)
  prove exact_gap(west, east, row) == exact_gap(west, east, first) + (row - first) * slope
  prove exact_gap(west, east, last) == exact_gap(west, east, row) + (last - row) * slope
}

proof fn columns_keep_order(west: Wall, east: Wall, row: Int) {
  require exact_gap(west, east, row) >= 0

  claim column(west, row) <= column(east, row)

  rounding_up_keeps_order(exact_x(west, row), west.rise(), exact_x(east, row), east.rise())
}

proof fn rounding_up_keeps_order(a: Int, a_scale: Int, b: Int, b_scale: Int) {
  require a_scale > 0, b_scale > 0, a * b_scale <= b * a_scale

  spec a_up = (a + a_scale - 1).floor_div(a_scale)
  spec b_up = (b + b_scale - 1).floor_div(b_scale)
  claim a_up <= b_up

  prove (a_up - 1) * a_scale * b_scale < b_up * b_scale * a_scale
}

proof fn east_means_before_column(wall: Wall, point: Point) {
  claim passes_east(wall, point) == (point.x < column(wall, point.y))
}

spec fn column_total(wall: Wall, first: Int, last: Int) -> Int {
  plain_sum(last - first + 1, wall.run(), exact_x(wall, first) + wall.rise() - 1, wall.rise())
}

// No row takes away from the difference of the totals, so it's at least any one row's.
proof fn totals_show_each_row(west: Wall, east: Wall, first: Int, last: Int, row: Int) {
  require first - 1 <= last
  require every each in first..=last { column(west, each) <= column(east, each) }
  decreases last - first + 1

  claim column_total(east, first, last) - column_total(west, first, last)
    >= if first <= row <= last { column(east, row) - column(west, row) } else { 0 }

  if first <= last {
    totals_show_each_row(west, east, first, last - 1, row)

    // The west total gains its last row's column.
    total_grows(west, first, last)

    // So does the east one, whose column is no smaller.
    total_grows(east, first, last)
  }
}

proof fn total_grows(wall: Wall, first: Int, last: Int) {
  require first <= last

  claim column_total(wall, first, last) == column_total(wall, first, last - 1) + column(wall, last)
}

spec fn is_between(west: Wall, east: Wall, first: Int, last: Int, point: Point) -> Bool {
  first <= point.y <= last and not passes_east(west, point) and passes_east(east, point)
}

// So neither of `point_between`'s reasons for giving up can hold.
proof fn point_shows_in_totals(west: Wall, east: Wall, first: Int, last: Int, point: Point) {
  require stays_west(west, east, first, last), is_between(west, east, first, last, point)

  claim column_total(east, first, last) > column_total(west, first, last)
  claim exact_gap(west, east, first) > 0 or exact_gap(west, east, last) > 0

  prove every row in first..=last { column(west, row) <= column(east, row) } by {
    gap_is_between(west, east, first, last, row)
    columns_keep_order(west, east, row)
  }

  east_means_before_column(west, point)
  east_means_before_column(east, point)
  totals_show_each_row(west, east, first, last, point.y)
  gap_is_between(west, east, first, last, point.y)
  if exact_gap(west, east, point.y) == 0 { columns_keep_order(east, west, point.y) }
}

proof fn gap_is_beside(
  west: Wall,
  east: Wall,
  first: Int,
  last: Int,
  window: Bounds,
  point: Point,
) {
  require window.holds(point), is_between(west, east, first, last, point)

  claim max(exact_x(east, first), exact_x(east, last)) > window.west * east.rise()
  claim min(exact_x(west, first), exact_x(west, last)) < window.east * west.rise()

  wall_is_straight(east, first, last, point.y)  // The point is west of this wall,
  wall_is_straight(west, first, last, point.y)  // and not west of this one.
}

proof fn wall_is_straight(wall: Wall, first: Int, last: Int, row: Int) {
  require first <= row <= last

  claim min(exact_x(wall, first), exact_x(wall, last))
    <= exact_x(wall, row)
    <= max(exact_x(wall, first), exact_x(wall, last))
}

// ## A row of walls

spec fn are_in_order(walls: [Wall], row: Int) -> Bool {
  every i in 1..walls.size { exact_gap(walls[i - 1], walls[i], row) >= 0 }
}

spec fn count_of(walls: [Wall], is_of_first: Bool) -> Int {
  walls.count(wall => wall.is_of_first == is_of_first)
}

spec fn count_west(walls: [Wall], is_of_first: Bool, point: Point) -> Int {
  walls.count(wall => wall.is_of_first == is_of_first and not passes_east(wall, point))
}

// Each shape has an odd number of these walls to the point's west, and not all of them.
spec fn is_within_both(walls: [Wall], point: Point) -> Bool {
  count_west(walls, true, point) % 2 == 1
    and count_west(walls, false, point) % 2 == 1
    and count_of(walls, true) % 2 == 0
}

// Whether the gap before walls[i] is in both shapes, and has this point.
spec fn gap_has(walls: [Wall], i: Int, first: Int, last: Int, point: Point) -> Bool {
  1 <= i < walls.size
    and count_of(walls[..i], true) % 2 == 1
    and count_of(walls[..i], false) % 2 == 1
    and is_between(walls[i - 1], walls[i], first, last, point)
}

// How many walls come before the first one that's east of the point.
spec fn place_among(walls: [Wall], point: Point) -> Int {
  walls.find_where(wall => passes_east(wall, point)) else walls.size
}

proof fn later_walls_are_east(walls: [Wall], point: Point, from: Int, to: Int) {
  require are_in_order(walls, point.y),
    0 <= from <= to < walls.size,
    passes_east(walls[from], point)
  decreases to - from

  claim passes_east(walls[to], point)

  if from < to {
    later_walls_are_east(walls, point, from, to - 1)
    columns_keep_order(walls[to - 1], walls[to], point.y)
    east_means_before_column(walls[to - 1], point)
  }
}

proof fn point_is_in_a_gap(walls: [Wall], first: Int, last: Int, point: Point) {
  require are_in_order(walls, first), are_in_order(walls, last)
  require first <= point.y <= last, is_within_both(walls, point)

  spec place = place_among(walls, point)
  claim gap_has(walls, place, first, last, point)

  prove every i in 1..walls.size { exact_gap(walls[i - 1], walls[i], point.y) >= 0 } by {
    gap_is_between(walls[i - 1], walls[i], first, last, point.y)
  }

  prove every i in place..walls.size { passes_east(walls[i], point) } by {
    later_walls_are_east(walls, point, place, i)
  }

  prove count_west(walls[place..], true, point) == 0
    and count_west(walls[place..], false, point) == 0
  prove count_west(walls[..place], true, point) == count_of(walls[..place], true)
  prove count_west(walls[..place], false, point) == count_of(walls[..place], false)
}
