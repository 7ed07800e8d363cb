// A slow model of the server's answers, written from README.md. It shares no code with the server,
// and its districts are made of rectangles so that its geometry is plain.
import random

data Patch { west: Int, south: Int, east: Int, north: Int }

// It's in force from the start of one year to the start of another.
pub data Plot { kind: Int, name: Text, from: Int, until: Int?, patches: List<Patch> }
pub data Ask { x: Int, y: Int, year: Int, radius: Int }

const kinds: [Str] = ["council", "school", "office"]
const map_size = 12

// ## Random inputs

fn random_patch(edit rng: random.Rng) -> Patch {
  (west, south) = (rng.below(map_size / 2), rng.below(map_size / 2))
  Patch { west, south, east: west + 1 + rng.below(6), north: south + 1 + rng.below(6) }
}

fn random_patches(edit rng: random.Rng) -> List<Patch> {
  var patches = List<Patch>()
  for _ in 0..=rng.below(3) { patches.push(random_patch(edit rng)) }

  if rng.below(25) == 0 { patches.push(patches[0]) }
  patches
}

// Up to six districts, in no order, some of whose borders move.
pub fn random_plots(edit rng: random.Rng) -> List<Plot> {
  var plots = List<Plot>()
  for i in 0..=rng.below(6) {
    (kind, name, from) = (rng.below(3), "d{i}", 2020 + rng.below(2))
    until = if rng.below(2) == 0 { none } else { some(from + 1) }
    plots.push(Plot { kind, name, from, until, patches: random_patches(edit rng) })
    if until is some(year) and rng.below(2) == 0 {
      plots.push(Plot { kind, name, from: year, until: none, patches: random_patches(edit rng) })
    }
  }

  rng.shuffle(edit plots)
  plots
}

// Offices that each cover the whole map.
pub fn crowd(count: Size) -> List<Plot> {
  patch = Patch { west: -1, south: -1, east: map_size, north: map_size }
  List.filled_by(count, i => Plot {
    kind: 2,
    name: "c{i}",
    from: 2020,
    until: none,
    patches: [patch],
  })
}

pub fn random_ask(edit rng: random.Rng) -> Ask {
  (x, y) = (rng.below(map_size), rng.below(map_size))
  Ask { x, y, year: 2020 + rng.below(3), radius: max(rng.below(5) - 2, 0) }
}

// ## What a client sends

pub fn Ask.words(self) -> Text { "{@x} {@y} {@year}-01-01 {@radius}" }

fn dates(from: Int, until: Int?) -> Text {
  "{from}-01-01 {until.map(year => "{year}-01-01") else "-"}"
}

pub fn Plot.lines(self) -> Text {
  rings = @patches.map(it => {
    "RING {it.west} {it.south} {it.east} {it.south} {it.east} {it.north}\nMORE {it.west} {it.north}\n"
  })

  "BOUNDARY {kinds[@kind]} {@name} {dates(@from, @until)}\n{rings.join("")}"
}

// ## What it should get back

fn Plot.label(self) -> Text { "{kinds[@kind]}/{@name}" }

fn Plot.holds(self, x: Int, y: Int) -> Bool {
  @patches.count(it => it.west <= x < it.east and it.south <= y < it.north) % 2 == 1
}

// The nearest place on a level or upright border is an integer point, so it tries each of those.
fn Patch.is_reached_by(self, ask: Ask) -> Bool {
  for x in @west..=@east {
    for y in @south..=@north {
      is_border = x == @west or x == @east or y == @south or y == @north
      if is_border and (x - ask.x).pow(2) + (y - ask.y).pow(2) <= ask.radius.pow(2) { return true }
    }
  }

  false
}

fn in_order(plots: [Plot]) -> List<Plot> { plots.sorted_by(it => (it.kind, it.name[..], it.from)) }

// The reply to a load that's refused. Two rectangles have the same corners only if they're equal.
pub fn refusal(plots: [Plot]) -> Text? {
  for plot in in_order(plots) {
    if plot.patches.any(it => plot.patches.count(other => other == it) > 1) {
      return "ERR repeated {plot.label()}"
    }
  }

  none
}

pub fn found(edition: Int, plots: [Plot], ask: Ask) -> Text {
  districts(plots, ask).map(words => "FOUND {edition}{words}") else "ERR too_wide"
}

pub fn row(number: Int, plots: [Plot], ask: Ask) -> Text {
  "ROW {number}{districts(plots, ask) else " ERR too_wide"}"
}

fn districts(plots: [Plot], ask: Ask) -> Text? {
  var words = ""
  for plot in in_order(plots) {
    if ask.year < plot.from or ask.year >= (plot.until else 9999) { continue }
    if ask.radius > 0 and plot.patches.any(it => it.is_reached_by(ask)) {
      words.add(" possible:{plot.label()}")
    } else if plot.holds(ask.x, ask.y) {
      words.add(" certain:{plot.label()}")
    }
  }

  if words.words().count() > 1000 { none } else { words }
}

// For each two plots that overlap, every line that could report them.
pub fn overlaps(plots: [Plot]) -> List<List<Text>> {
  var pairs = List<List<Text>>()
  sorted = in_order(plots)
  for i, a in sorted {
    for b in sorted[i + 1..] {
      from = max(a.from, b.from)
      until = [a.until, b.until].filter_map(year => year).min()
      if a.kind != b.kind or from >= (until else 9999) { continue }

      lines = List
        .filled_by(map_size * map_size, n => (n % map_size, n / map_size))
        .filter(((x, y)) => a.holds(x, y) and b.holds(x, y))
        .map(((x, y)) => "OVERLAP {a.label()} {b.label()} {x} {y} {dates(from, until)}")
      if not lines.is_empty() { pairs.push(lines) }
    }
  }

  pairs
}
