import ./samples { boundary, square }

fn read(lines: Str, limits: Limits = Limits {}) -> List<Boundary> {
  var draft = Draft(limits)
  for line in lines.split(';') { expect not draft.add_line(line.bytes) }

  expect draft.add_line("COMMIT".bytes)
  all = boundaries_of(draft.finish())
  if find_repeated_ring(all) is some(fault) { fail fault }
  all
}

fn fault_in(lines: Str, limits: Limits = Limits {}) -> Text {
  _ = read(lines, limits) catch fault { return "{fault.reason.name} {fault.place}" }
  "none"
}

const ring = "RING 0 0 9 0 9 9 0 9"
const header = "BOUNDARY council a 2020-01-01 -"

test "boundaries come out sorted, with all of their rings and corners" {
  school = "BOUNDARY school Môn 2021-02-03 2022-01-01;{ring}"
  expect read("{school};{header};{ring};RING 3 3 6 3 6 6;MORE 3 6") == [
    boundary("a", [square(0, 0, 9), square(3, 3, 3)]),
    boundary("Môn", [square(0, 0, 9)], :school, "2021-02-03", "2022-01-01"),
  ]
}

test fault_in {
  "BOUNDARY parish a 2020-01-01 -"           => "bad 1"
  "BOUNDARY council a 2020-02-30 -"          => "bad 1"
  "BOUNDARY council a 2020-01-01 2020-01-01" => "bad 1"
  "BOUNDARY council a 2020-01-01"            => "bad 1"
  "BOUNDARY council a\u{202e} 2020-01-01 -"  => "bad 1"
  "{header};RING 0 0 9 0"                    => "bad 2"
  "{header};RING 0 0 9 0 9 9 0"              => "bad 2"
  "{header};RING 0 0 9 0 9 1000000001"       => "bad 2"
  "{header};RING 0 0 9 0 9 -1000000000"      => "none"
  "{header};{ring};MORE"                     => "bad 3"
  "{header}"                                 => "order 2"
  "{header};{header}"                        => "order 2"
  "{header};MORE 1 1"                        => "order 2"
  "{ring}"                                   => "order 1"
  "MORE 1 1"                                 => "order 1"
  "{header};{ring};RING 0 0 9 0"             => "bad 3"
  "DROP council a 2020-01-01 -"              => "unknown 1"
  "{header};DROP"                            => "unknown 2"
  "STATUS;{ring}"                            => "unknown 1"
}

test "a district has one shape on any date" {
  later = "BOUNDARY council a 2021-01-01 -;{ring}"
  expect fault_in("{later};BOUNDARY council a 2020-01-01 2021-01-01;{ring}") == "none"
  expect fault_in("{later};BOUNDARY council a 2020-01-01 2021-01-02;{ring}") == "clash council/a"
  expect fault_in("{later};{later}") == "clash council/a"
  expect fault_in("{later};BOUNDARY school a 2020-01-01 -;{ring}") == "none"
}

test "two rings of one boundary can't have the same set of corners" {
  for again in [
    ring,
    "RING 9 9 9 0 0 0 0 9",
    "RING 0 0 9 9 9 0 0 9",
    "RING 0 9 0 9 9 9;MORE 9 0 0 0",
  ] {
    expect fault_in("{header};{ring};RING 1 1 2 1 2 2;{again}") == "repeated council/a"
  }

  expect fault_in("{header};{ring};{ring};{ring}") == "repeated council/a"
  expect fault_in("{header};RING 1 1 1 1 1 1;RING 1 1 1 1 1 1 1 1") == "repeated council/a"
  expect fault_in("{header};{ring};{ring};MORE 0 5") == "none"  // one outline, with another corner
  expect fault_in("{header};RING 0 1 2 3 4 5;RING 1 0 3 2 5 4") == "none"

  earlier = "BOUNDARY council a 2019-01-01 2020-01-01"
  expect fault_in("{header};{ring};{earlier};{ring}") == "none"
}

test "a repeated ring is reported after any other fault, and for the district that's listed first" {
  twice = ["school a", "council z", "council b", "office a"]
    .map(name => "BOUNDARY {name} 2020-01-01 -;{ring};{ring}")
    .join(";")
  expect fault_in("{header};{ring};{twice}") == "repeated council/b"
  expect fault_in("{twice};MORE 1") == "bad 13"
  expect fault_in("{twice};BOUNDARY office a 2021-01-01 -;{ring}") == "clash office/a"
}

test "a load may reach its limits, but not pass them" {
  limits = Limits { boundaries: 1, corners: 5 }
  expect fault_in("{header};{ring};MORE 0 5", limits) == "none"
  expect fault_in("{header};{ring};MORE 0 5 0 4", limits) == "too_large 3"
  expect fault_in("{header};{ring};{header}", limits) == "too_large 3"
}

expect Limits {} == Limits { boundaries: 100_000, corners: 4_000_000 }

test "districts are sorted by kind, and then by the bytes of their names" {
  names = [
    "office a", "school a", "council é", "council b", "council a9", "council a10", "council Z",
  ]
  lines = names.map(name => "BOUNDARY {name} 2020-01-01 -;{ring}").join(";")
  expect read(lines).map(each => each.district.label())
    == ["council/Z", "council/a10", "council/a9", "council/b", "council/é", "school/a", "office/a"]
}

test "a load with nothing in it is refused" {
  var draft = Draft()
  expect draft.add_line("COMMIT".bytes)
  expect draft.finish() fails Fault { reason: :empty, .. }
}

// What an amendment's lines name, in order, or else its fault.
fn targets_in(lines: Str, limits: Limits = Limits {}) -> Text {
  var draft = Draft(limits, is_amendment: true)
  for line in "{lines}COMMIT".split(';') { _ = draft.add_line(line.bytes) }

  items = draft.finish() catch fault { return "{fault.reason.name} {fault.place}" }
  targets_of(items).map(it => "{if it.is_drop { "-" } else { "+" }}{it.district.name}").join(" ")
}

const drop_b = "DROP council b 2020-01-01 2021-01-01"

test targets_in {
  "{drop_b};"                             => "-b"
  "{drop_b};{header};{ring};MORE 0 5;{ring};" => "+a -b"
  "BOUNDARY council b 2021-01-01 -;{ring};{drop_b};" => "-b +b"
  "BOUNDARY council b 2020-12-31 -;{ring};{drop_b};" => "clash council/b"
  "{drop_b};{drop_b};"                    => "clash council/b"
  "{drop_b};{drop_b};MORE;"               => "bad 3"
  ""                                      => "empty 1"
  "DROP council b 2020-01-01;"            => "bad 1"
  "DROP council b 2020-01-01 2020-01-01;" => "bad 1"
  "{header};{drop_b};"                    => "order 2"
  "{header};{ring};{drop_b};{ring};"      => "order 4"
  "{header};{ring};{drop_b};MORE 0 5;"    => "order 4"
  "{drop_b};RING 0 0 9 0;"                => "bad 2"
}

test "the clash that's named is the first, whether it's of DROPs or of BOUNDARYs" {
  expect targets_in("{drop_b};{header};{ring};".repeat(2)) == "clash council/a"
  expect targets_in("BOUNDARY council c 2020-01-01 -;{ring};{drop_b};".repeat(2))
    == "clash council/b"
}

test "DROPs don't count toward an amendment's own limits" {
  limits = Limits { boundaries: 1, corners: 4 }
  expect targets_in("{drop_b};DROP office c 2020-01-01 -;{header};{ring};", limits) == "+a -b -c"
  expect targets_in("{header};{ring};{drop_b};{header};", limits) == "too_large 4"
}
