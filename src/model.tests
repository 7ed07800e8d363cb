// A slow model of the server's answers, written from README.md. It shares no code with the server,
// and its districts are made of rectangles so that its geometry is plain.
import random

data Patch { west: Int, south: Int, east: Int, north: Int }

// It's in force from the start of one year to the start of another. With no patches, it's a DROP.
pub data Plot { kind: Int, name: Text, from: Int, until: Int?, patches: List<Patch> }
pub data Ask { x: Int, y: Int, year: Int, radius: Int }
pub data NewName { kind: Int, from: Text, to: Text }

const kinds: [Str] = ["council", "school", "office"]
const map_size = 12
const first_year = 2019
const last_year = 2026  // Nothing begins or ends this late, so it stands for all later years too.

// ## Random inputs

fn random_patch(edit rng: random.Rng) -> Patch {
  (west, south) = (rng.below(map_size / 2), rng.below(map_size / 2))
  Patch { west, south, east: west + 1 + rng.below(6), north: south + 1 + rng.below(6) }
}

fn random_patches(edit rng: random.Rng) -> List<Patch> {
  var patches = List<Patch>()
  for _ in 0..=rng.below(3) { patches.push(random_patch(edit rng)) }

  if rng.below(25) == 0 { patches.push(patches[0]) }
  patches
}

// Up to six districts, in no order, some of whose borders move.
pub fn random_plots(edit rng: random.Rng) -> List<Plot> {
  var plots = List<Plot>()
  for i in 0..=rng.below(6) {
    (kind, name, from) = (rng.below(3), "d{i}", 2020 + rng.below(2))
    until = if rng.below(2) == 0 { none } else { some(from + 1) }
    plots.push(Plot { kind, name, from, until, patches: random_patches(edit rng) })
    if until is some(year) and rng.below(2) == 0 {
      plots.push(Plot { kind, name, from: year, until: none, patches: random_patches(edit rng) })
    }
  }

  rng.shuffle(edit plots)
  plots
}

// One to three lines, mostly for districts that are on the map.
pub fn random_changes(edit rng: random.Rng, plots: [Plot]) -> List<Plot> {
  var changes = List<Plot>()
  for _ in 0..=rng.below(3) {
    var change = plots[rng.below(plots.size)]
    if rng.below(4) == 0 { change.name = "d{rng.below(8)}" }
    change.from = first_year + rng.below(5)
    change.until = if rng.below(3) == 0 { none } else { some(change.from + 1 + rng.below(2)) }
    change.patches = if rng.below(3) == 0 { [] } else { random_patches(edit rng) }
    changes.push(change)
  }

  changes
}

// Mostly of a district that's on the map, and often to a name that another has or had.
pub fn random_new_name(edit rng: random.Rng, plots: [Plot]) -> NewName {
  plot = plots[rng.below(plots.size)]
  from: Text = if rng.below(6) == 0 { "d{rng.below(8)}" } else { plot.name }
  NewName { kind: plot.kind, from, to: "d{rng.below(8)}" }
}

// Offices that each cover the whole map.
pub fn crowd(count: Size) -> List<Plot> {
  patch = Patch { west: -1, south: -1, east: map_size, north: map_size }
  List.filled_by(count, i => Plot {
    kind: 2,
    name: "c{i}",
    from: 2020,
    until: none,
    patches: [patch],
  })
}

pub fn random_ask(edit rng: random.Rng) -> Ask {
  (x, y) = (rng.below(map_size), rng.below(map_size))
  Ask { x, y, year: 2020 + rng.below(5), radius: max(rng.below(5) - 2, 0) }
}

// ## What a client sends

pub fn Ask.words(self) -> Text { "{@x} {@y} {@year}-01-01 {@radius}" }

fn dates(from: Int, until: Int?) -> Text {
  "{from}-01-01 {until.map(year => "{year}-01-01") else "-"}"
}

pub fn Plot.district(self) -> Text { "{kinds[@kind]} {@name}" }

pub fn Plot.lines(self) -> Text {
  if @patches.is_empty() { return "DROP {@district()} {dates(@from, @until)}\n" }

  rings = @patches.map(it => {
    "RING {it.west} {it.south} {it.east} {it.south} {it.east} {it.north}\nMORE {it.west} {it.north}\n"
  })

  "BOUNDARY {@district()} {dates(@from, @until)}\n{rings.join("")}"
}

pub fn NewName.line(self) -> Text { "RENAME {kinds[@kind]} {@from} {@to}" }

// ## What it should get back

fn Plot.label(self) -> Text { "{kinds[@kind]}/{@name}" }

fn Plot.holds(self, x: Int, y: Int) -> Bool {
  @patches.count(it => it.west <= x < it.east and it.south <= y < it.north) % 2 == 1
}

// The nearest place on a level or upright border is an integer point, so it tries each of those.
fn Patch.is_reached_by(self, ask: Ask) -> Bool {
  for x in @west..=@east {
    for y in @south..=@north {
      is_border = x == @west or x == @east or y == @south or y == @north
      if is_border and (x - ask.x).pow(2) + (y - ask.y).pow(2) <= ask.radius.pow(2) { return true }
    }
  }

  false
}

fn in_order(plots: [Plot]) -> List<Plot> { plots.sorted_by(it => (it.kind, it.name[..], it.from)) }

// The reply to a load that's refused. Two rectangles have the same corners only if they're equal.
pub fn refusal(plots: [Plot]) -> Text? {
  for plot in in_order(plots) {
    if plot.patches.any(it => plot.patches.count(other => other == it) > 1) {
      return "ERR repeated {plot.label()}"
    }
  }

  none
}

pub fn found(edition: Int, plots: [Plot], ask: Ask) -> Text {
  districts(plots, ask).map(words => "FOUND {edition}{words}") else "ERR too_wide"
}

pub fn row(number: Int, plots: [Plot], ask: Ask) -> Text {
  "ROW {number}{districts(plots, ask) else " ERR too_wide"}"
}

fn districts(plots: [Plot], ask: Ask) -> Text? {
  var words = ""
  for plot in in_order(plots) {
    if ask.year < plot.from or ask.year >= (plot.until else 9999) { continue }
    if ask.radius > 0 and plot.patches.any(it => it.is_reached_by(ask)) {
      words.add(" possible:{plot.label()}")
    } else if plot.holds(ask.x, ask.y) {
      words.add(" certain:{plot.label()}")
    }
  }

  if words.words().count() > 1000 { none } else { words }
}

// For each two plots that overlap, every line that could report them.
pub fn overlaps(plots: [Plot]) -> List<List<Text>> {
  var pairs = List<List<Text>>()
  sorted = in_order(plots)
  for i, a in sorted {
    for b in sorted[i + 1..] {
      from = max(a.from, b.from)
      until = [a.until, b.until].filter_map(year => year).min()
      if a.kind != b.kind or from >= (until else 9999) { continue }

      lines = List
        .filled_by(map_size * map_size, n => (n % map_size, n / map_size))
        .filter(((x, y)) => a.holds(x, y) and b.holds(x, y))
        .map(((x, y)) => "OVERLAP {a.label()} {b.label()} {x} {y} {dates(from, until)}")
      if not lines.is_empty() { pairs.push(lines) }
    }
  }

  pairs
}

pub fn shown(edition: Int, plots: [Plot], district: Str) -> Text {
  lines = in_order(plots)
    .filter(plot => plot.district() == district)
    .map(plot => plot.lines().replace("\nMORE", ""))
    .join("")
  "SHOWN {edition} {lines.count("\n")}\n{lines}".trim_end()
}

// ## Amendments

fn Plot.is_in_force(self, district: Str, year: Int) -> Bool {
  @district() == district and @from <= year < (@until else 9999)
}

fn years() -> List<Int> {
  List.filled_by(last_year + 1 - first_year, i => first_year + i)
}

// It goes through each old plot a year at a time.
pub fn amended(plots: [Plot], changes: [Plot]) -> List<Plot> {
  var all = changes.filter(change => not change.patches.is_empty())
  for plot in plots {
    var began: Int? = none
    for year in years() {
      stays = plot.is_in_force(plot.district(), year)
        and not changes.any(change => change.is_in_force(plot.district(), year))
      if stays and began is none { began = year }
      if not stays and began.take() is some(from) { all.push(Plot { ..plot, from, until: year }) }
    }

    if began is some(from) { all.push(Plot { ..plot, from, until: none }) }
  }

  all
}

// The places that both districts hold in that year.
fn shared_places(plots: [Plot], a: Str, b: Str, year: Int) -> List<(Int, Int)> {
  one = plots.first_where(plot => plot.is_in_force(a, year)) else return []
  other = plots.first_where(plot => plot.is_in_force(b, year)) else return []
  List
    .filled_by(map_size * map_size, n => (n % map_size, n / map_size))
    .filter(((x, y)) => one.kind == other.kind and one.holds(x, y) and other.holds(x, y))
}

// Every reply that could refuse the amendment, and none if it has to be accepted.
pub fn refusals(plots: [Plot], changes: [Plot], is_stale: Bool) -> List<Text> {
  for change in in_order(changes) {
    if years().any(year => changes.count(it => it.is_in_force(change.district(), year)) > 1) {
      return ["ERR clash {change.label()}"]
    }
  }

  if refusal(changes) is some(reply) { return [reply] }
  if is_stale { return ["ERR stale"] }

  for change in in_order(changes).filter(it => it.patches.is_empty()) {
    named = years().filter(year => change.is_in_force(change.district(), year))
    if not named.any(year => plots.any(it => it.is_in_force(change.district(), year))) {
      return ["ERR missing {change.label()}"]
    }
  }

  after = amended(plots, changes)
  if after.is_empty() { ["ERR empty"] } else { new_overlaps(plots, after) }
}

fn new_overlaps(before: [Plot], after: [Plot]) -> List<Text> {
  var districts = in_order(after)
  districts.dedup_by(plot => plot.district())
  for i, a in districts {
    for b in districts[i + 1..] {
      for year in years() {
        places = shared_places(after, a.district(), b.district(), year)
        if places.is_empty() { continue }
        if shared_places(before, a.district(), b.district(), year).is_empty() {
          return places.map(((x, y)) => "ERR overlap {a.label()} {b.label()} {x} {y} {year}-01-01")
        }
      }
    }
  }

  []
}

// ## Renames

pub fn NewName.districts(self) -> List<Text> { ["{kinds[@kind]} {@from}", "{kinds[@kind]} {@to}"] }

pub fn NewName.refusal(self, plots: [Plot]) -> Text? {
  names = plots.filter(plot => plot.kind == @kind).map(plot => plot.name)
  if not names.has(@from) { return "ERR missing {kinds[@kind]}/{@from}" }
  if names.has(@to) { "ERR taken {kinds[@kind]}/{@to}" } else { none }
}

pub fn renamed(plots: [Plot], new: NewName) -> List<Plot> {
  plots.map(plot => {
    if plot.kind == new.kind and plot.name == new.from {
      Plot { ..plot, name: new.to }
    } else {
      plot
    }
  })
}
