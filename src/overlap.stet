// Finds an integer point that's in two shapes, if there is one.
//
// It sweeps the window where their bounds overlap from south to north, in bands of rows where no
// edge begins, ends or crosses another. Within a band, the gap between two neighboring edges is
// either wholly in a shape or wholly out of it. The points in a gap are counted by arithmetic, so
// even a long sliver takes only a few steps.
//
// Where one shape has far more edges than the other, the window is first cut down to the parts that
// the simpler shape is in.
part proofs/bands, proofs/order, proofs/sums, proofs/sweep

import ./plane { Bounds, Coordinate, Edge, Point, Zone }
import ./shape { Shape }

// These are rough guesses at when halving a window pays. No overlap is missed whatever they are,
// but they decide how long a search takes, and which of the shared points it finds.

// With fewer edges than this, a window is quick to sweep.
const min_steps_to_halve = 1024

// To halve a window, the simpler shape is swept by itself in both halves. That's a small part of
// the work if the other has this many times its edges there.
const min_lopsidedness = 8

// An edge that crosses the cut is swept in both halves, so at most one in this many may.
const min_edges_per_cut_edge = 4

// A ray only counts the edges that it meets, where a sweep sorts them.
const ray_steps_per_sweep_step = 4

// An edge that isn't level. As in `Edge.is_east_of`, it has its bottom row and not its top one.
type Wall { bottom: Point, top: Point, is_of_first: Bool } where bottom.y < top.y

fn Wall.rise(self) -> Int { @top.y - @bottom.y }
fn Wall.run(self) -> Int { @top.x - @bottom.x }

// The wall's x in a row, multiplied by its rise to make it whole.
fn Wall.scaled_x(self, row: Int) -> Int { @bottom.x * @rise() + (row - @bottom.y) * @run() }

// Positive if the other wall is east of this one in that row, and zero if they meet there.
fn Wall.gap_to(self, other: Wall, row: Int) -> i128 {
  i128(other.scaled_x(row)) * @rise() - i128(@scaled_x(row)) * other.rise()
}

// Of two walls that meet in this row, the one that goes on to the west comes first.
fn Wall.comes_before(self, other: Wall, row: Coordinate) -> Bool {
  claim result == precedes(self, other, row)
  claim never panics

  gap = @gap_to(other, row)
  if gap != 0 { gap > 0 } else { @run() * other.rise() < other.run() * @rise() }
}

// The x of the first point that's on the wall or east of it, added up over the rows first..=last.
fn Wall.column_sum(self, first: Int, last: Int) -> i128 {
  claim result == column_total(self, first, last)

  floor_sum(last - first + 1, @run(), @scaled_x(first) + @rise() - 1, @rise())
}

// The sum of (step * i + start) / divisor, each rounded down, for i in 0..count. Once the whole
// parts are taken out, the same points are counted with the axes swapped, as in Euclid's algorithm.
fn floor_sum(count: Int, step: Int, start: Int, divisor: Int) -> i128 {
  require count >= 0, divisor > 0

  claim result == plain_sum(count, step, start, divisor)
  claim terminates
  decreases divisor

  whole_parts =
    i128(count * (count - 1) / 2) * step.floor_div(divisor) + i128(count) * start.floor_div(divisor)
  small_step = step.floor_mod(divisor)
  reach = small_step * count + start.floor_mod(divisor)
  proof whole_parts_come_out(count, step, start, divisor)
  proof axes_swap(count, small_step, start.floor_mod(divisor), divisor)
  prove count * (count - 1) % 2 == 0
  prove plain_sum(count, step, start, divisor)
    == whole_parts + swapped_sum(reach, small_step, divisor)
  if reach < divisor { return whole_parts }

  proof swapped_sum_is_plain(reach / divisor, reach % divisor, small_step, divisor)

  // allow(deep-input): the divisor at least halves with every second call.
  whole_parts + floor_sum(reach / divisor, divisor, reach % divisor, small_step)
}

// The southernmost point in the rows first..=last that's on or east of `west`, and west of `east`.
fn point_between(west: Wall, east: Wall, first: Int, last: Int) -> Point? {
  claim every point: Point {
    if stays_west(west, east, first, last) and is_between(west, east, first, last, point) {
      result is not none
    }
  } by {
    point_shows_in_totals(west, east, first, last, point)
  }

  is_shared_border = west.gap_to(east, first) == 0 and west.gap_to(east, last) == 0
  if is_shared_border or east.column_sum(first, last) == west.column_sum(first, last) {
    return none
  }

  var low = first, high = last
  while low < high {
    middle = low + (high - low) / 2
    if east.column_sum(low, middle) > west.column_sum(low, middle) {
      high = middle
    } else {
      low = middle + 1
    }
  }

  Point { x: Int(west.column_sum(low, low)), y: low }
}

// Whether the gap between two walls is beside the window, in all of the rows first..=last.
fn is_beside(west: Wall, east: Wall, first: Int, last: Int, window: Bounds) -> Bool {
  claim every point: Point {
    if result and window.holds(point) { not is_between(west, east, first, last, point) }
  } by {
    gap_is_beside(west, east, first, last, window, point)
  }

  max(east.scaled_x(first), east.scaled_x(last)) <= window.west * east.rise()
    or min(west.scaled_x(first), west.scaled_x(last)) >= window.east * west.rise()
}

// `walls` is in order from west to east, in all of the rows first..=last.
fn point_in_band(walls: [Wall], first: Int, last: Int, window: Bounds) -> Point? {
  proved require are_in_order(walls, first) and are_in_order(walls, last)

  claim every point: Point {
    if window.holds(point) and first <= point.y <= last and is_within_both(walls, point) {
      result is not none
    }
  } by {
    point_is_in_a_gap(walls, first, last, point)
  }

  var is_in_first = false, is_in_second = false
  for i in 1..walls.size {
    invariant walls.size == 0 or is_in_first == (count_of(walls[..i - 1], true) % 2 == 1)
    invariant walls.size == 0 or is_in_second == (count_of(walls[..i - 1], false) % 2 == 1)
    invariant every done in 1..i {
      every point: Point {
        not (window.holds(point) and gap_has(walls, done, first, last, point))
      }
    }

    west = walls[i - 1]
    if west.is_of_first { is_in_first = not is_in_first } else { is_in_second = not is_in_second }
    if is_in_first and is_in_second and not is_beside(west, walls[i], first, last, window) {
      if point_between(west, walls[i], first, last) is some(point) { return point }
    }
  }

  none
}

fn sort_in_row(edit walls: List<Wall>, row: Coordinate) {
  claim is_permutation(walls, old walls) and are_in_order(walls, row)

  proof walls_can_be_sorted(walls, row)
  walls.sort_with((a, b) => a.comes_before(b, row))
}

fn is_in_order(walls: [Wall], row: Int) -> Bool {
  claim result == are_in_order(walls, row)

  for i in 1..walls.size {
    if walls[i - 1].gap_to(walls[i], row) < 0 { return false }
  }

  true
}

fn wall_of(edge: Edge, is_of_first: Bool) -> Wall? {
  if edge.from.y < edge.to.y { return Wall { bottom: edge.from, top: edge.to, is_of_first } }
  if edge.to.y < edge.from.y { return Wall { bottom: edge.to, top: edge.from, is_of_first } }
  none
}

fn walls_of(shape: Shape, window: Bounds, is_of_first: Bool) -> List<Wall> {
  claim every wall in result { wall.is_of_first == is_of_first }
  claim every point: Point {
    if window.holds(point) and shape.holds(point) { is_walled_in(result, is_of_first, point) }
  }

  edges = shape.outline_within(window)
  prove every point: Point {
    if window.holds(point) and shape.holds(point) {
      is_walled_in(edges.filter_map(edge => wall_of(edge, is_of_first)), is_of_first, point)
    }
  } by {
    edges_wall_in(edges, is_of_first, point)
  }

  edges.filter_map(edge => wall_of(edge, is_of_first))
}

// Walls are only right within the window, so no gap may be partly in it. These go along its two
// sides, in pairs that enclose nothing. None are needed where a shape ends at each side.
fn side_walls(first: Shape, second: Shape, window: Bounds) -> List<Wall> {
  claim every point: Point { is_neutral(result, point) }

  if first.bounds().shared_with(second.bounds()) == window { return [] }

  (west, east) = (side_wall(window, window.west), side_wall(window, window.east))
  [west, west, east, east]
}

fn side_wall(window: Bounds, x: Coordinate) -> Wall {
  Wall {
    bottom: Point { x, y: window.south },
    top: Point { x, y: window.north },
    is_of_first: true,
  }
}

// The next wall to begin is at the end.
fn walls_of_both(first: Shape, second: Shape, window: Bounds) -> List<Wall> {
  claim is_southernmost_last(result)
  claim every point: Point {
    if window.holds(point) and first.holds(point) and second.holds(point) {
      surround(result, point)
    }
  }

  own = walls_of(first, window, true)
  other = walls_of(second, window, false)
  sides = side_walls(first, second, window)
  prove every point: Point {
    if is_walled_in(own, true, point) and is_walled_in(other, false, point) {
      surround(own + other + sides, point)
    }
  } by {
    joined_walls_surround(own, other, sides, point)
  }

  var walls = own + other + sides
  spec unsorted = walls
  walls.sort_by_int(wall => -wall.bottom.y)
  proof order_changes_nothing(unsorted, walls)
  walls
}

// Brings in the walls that have begun by this row, and drops those that have ended.
fn advance(edit walls: List<Wall>, edit ahead: List<Wall>, row: Coordinate) {
  proved require is_southernmost_last(ahead), every wall in walls { wall.bottom.y <= row }

  claim is_southernmost_last(ahead) and every wall in ahead { wall.bottom.y > row }
  claim every wall in walls { spans(wall, row) }
  claim every point: Point {
    if point.y >= row and surround(old walls + old ahead, point) { surround(walls + ahead, point) }
  }

  while ahead.last() is some(wall) and wall.bottom.y <= row {
    walls.push(wall)
    _ = ahead.pop()
  }

  proof order_changes_nothing(old walls + old ahead, walls + ahead)
  proof ended_walls_change_nothing(walls, ahead, row)
  walls.retain(wall => wall.top.y > row)
}

// The last row of the band that begins at this one.
fn end_of_band(walls: [Wall], ahead: [Wall], row: Coordinate, north: Coordinate) -> Int {
  proved require row < north, every wall in walls { spans(wall, row) }
  proved require is_southernmost_last(ahead), every wall in ahead { wall.bottom.y > row }
  proved require are_in_order(walls, row)

  claim result >= row and are_in_order(walls, result)
  claim every wall in walls { spans(wall, result) }
  claim every wall in ahead { wall.bottom.y > result }

  var last = (ahead.last()?.bottom.y else north) - 1
  for wall in walls { last = min(last, wall.top.y - 1) }

  // Walls are straight, so if they're in order at both ends of a band, none cross within it.
  while not is_in_order(walls, last) {
    invariant last >= row
    decreases last - row

    last = row + (last - row) / 2
  }

  last
}

fn sweep(first: Shape, second: Shape, window: Bounds) -> Point? {
  claim every point: Point {
    if is_shared(first, second, window, point) { result is not none }
  }

  var ahead = walls_of_both(first, second, window)
  var walls = List<Wall>(), row: Int = window.south
  while row < window.north {
    // No shared point has been passed, and each still has its walls.
    invariant every point: Point {
      if is_shared(first, second, window, point) {
        point.y >= row and surround(walls + ahead, point)
      }
    }

    advance(edit walls, edit ahead, row)
    spec unsorted = walls
    sort_in_row(edit walls, row)
    proof order_changes_nothing(unsorted + ahead, walls + ahead)
    last = end_of_band(walls, ahead, row, window.north)
    prove every point: Point {
      if is_shared(first, second, window, point) and point.y <= last {
        is_within_both(walls, point)
      }
    } by {
      band_surrounds(walls, ahead, point)
    }

    if point_in_band(walls, row, last, window) is some(point) { return point }
    row = last + 1
  }

  none
}

// As `sweep`, but it leaves out the parts of a crowded window that `simple` isn't in.
fn search(simple: Shape, other: Shape, window: Bounds) -> Point? {
  claim every point: Point {
    if is_shared(simple, other, window, point) { result is not none }
  }

  claim terminates
  decreases window.span()

  if simple.is_clear_of(window) { return none }
  if not is_lopsided(simple, other, window) { return sweep(simple, other, window) }

  (a, b) = window.halves() else return sweep(simple, other, window)
  is_in_a = may_be_in(simple, a)
  is_in_b = may_be_in(simple, b)
  if is_in_a and is_in_b and not is_cheap_to_halve(simple, other, a, b) {
    return sweep(simple, other, window)
  }

  // allow(deep-input): each level halves one of the window's sides.
  if is_in_a and search(simple, other, a) is some(point) { return point }
  if is_in_b { search(simple, other, b) } else { none }
}

// It's only false if the shape holds none of the window. A shape shares all of its points with
// itself, so that sweep finds one if there is any. It's slower than `is_clear_of`, but it isn't put
// off by edges that are only near the window.
fn may_be_in(shape: Shape, window: Bounds) -> Bool {
  claim every point: Point {
    if is_shared(shape, shape, window, point) { result }
  }

  sweep(shape, shape, window) is not none
}

// Whether `other` has so many more edges there that sweeping `simple` by itself adds little.
fn is_lopsided(simple: Shape, other: Shape, window: Bounds) -> Bool {
  if other.corner_count < min_steps_to_halve { return false }

  zone = Zone { bounds: window }
  limit = min_steps_to_halve + min_lopsidedness * simple.steps_in(zone)
  other.steps_in(zone, limit) > limit
}

// Each half has to sweep the edges that cross the cut, and to cast a ray of its own at each shape.
// This weighs that against sweeping the whole window at once.
fn is_cheap_to_halve(simple: Shape, other: Shape, a: Bounds, b: Bounds) -> Bool {
  cut = Zone { bounds: Bounds { west: b.west, south: b.south, east: a.east, north: a.north } }
  ray = shape.ray_from(Point { x: b.west, y: b.south })
  ray_steps = simple.steps_in(ray) + other.steps_in(ray)
  limit = min_edges_per_cut_edge * other.steps_in(cut) + ray_steps / ray_steps_per_sweep_step
  other.steps_in(Zone { bounds: a.joined(b) }, limit) > limit
}

pub fn shared_point(first: Shape, second: Shape) -> Point? {
  claim if result is some(point) { first.holds(point) and second.holds(point) }

  // However thin the overlap is, it isn't missed.
  claim every point: Point {
    if first.holds(point) and second.holds(point) { result is not none }
  }

  // A shared point is within both shapes' bounds.
  prove every point: Point {
    if first.holds(point) and second.holds(point) {
      first.bounds().holds(point) and second.bounds().holds(point)
    }
  } by {
    shape.held_point_is_in_bounds(first, point)   // by the rule for a point on a border
    shape.held_point_is_in_bounds(second, point)  // likewise
  }

  window = try first.bounds().shared_with(second.bounds())
  point = try if first.corner_count <= second.corner_count {
    search(first, second, window)
  } else {
    search(second, first, window)
  }

  if not (first.contains(point) and second.contains(point)) {
    panic("the sweep found a false overlap")
  }

  point
}
