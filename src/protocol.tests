import ./samples { at, date }

// What a line is read as, or the reason that it's refused.
fn verdict(line: Str) -> Text {
  command = parse_command(line.bytes) catch reason { return "ERR {reason.name}" }
  match command {
    :find(_) => "find"
    :bulk(:point(some(_))) => "point"
    :bulk(:point(none)) => "bad point"
    :bulk(:credit(rows)) => "credit {rows}"
    else => "other"
  }
}

test verdict {
  "FIND -1000000000 1000000000 9999-12-31 1000000000" => "find"
  "FIND 1000000001 0 2027-01-09 0"  => "ERR bad"
  "FIND -1000000001 0 2027-01-09 0" => "ERR bad"
  "FIND 0 -1000000001 2027-01-09 0" => "ERR bad"
  "FIND 0 0 2028-02-29 0"           => "find"
  "FIND 0 0 2027-1-9 0"             => "ERR bad"
  "FIND 0 0 2027-01-09T12:00 0"     => "ERR bad"
  "FIND 0 0 2027-01-09 0 0"         => "ERR bad"
  "find 0 0 2027-01-09 0"           => "ERR unknown"
  "POINT 0 0 2027-01-09 0"          => "point"
  "POINT 0 0 2027-01-09 -1"         => "bad point"
  "POINT 0 0 2027-01-09 0 0"        => "bad point"
  "POINT"                           => "bad point"
  "CREDIT 0"                        => "credit 0"
  "CREDIT 99999999999999999999"     => "ERR unknown"
  "CREDIT"                          => "ERR unknown"
  "BULK 5"                          => "ERR unknown"
  "END now"                         => "ERR unknown"
  "CANCEL 1"                        => "ERR unknown"
  "STATUS now"                      => "ERR bad"
  "AUTH"                            => "ERR bad"
  "AUTH a b"                        => "ERR bad"
  "LOAD all"                        => "ERR bad"
  "AMEND"                           => "ERR bad"
  "AMEND latest"                    => "ERR bad"
  "AMEND 1 2"                       => "ERR bad"
  "RENAME"                          => "ERR bad"
  "RENAME office a b c"             => "ERR bad"
  "RENAME office a\u{1b} b"         => "ERR bad"
  "RENAME office a b\u{a0}"         => "ERR bad"
  "SHOW council"                    => "ERR bad"
  "SHOW parish a"                   => "ERR bad"
  "SHOW council a b"                => "ERR bad"
  "AUDIT 1"                         => "ERR bad"
  ""                                => "ERR unknown"
}

test "FIND and POINT read back the numbers that were written" (
  x: Coordinate,
  y: Coordinate,
  radius: Radius,
) {
  query = Query { circle: Circle { center: at(x, y), radius }, date: date("2027-01-09") }
  arguments = "{x} {y} 2027-01-09 {radius}"
  expect parse_command("FIND {arguments}".bytes) == :find(query)
  expect parse_command("POINT {arguments}".bytes) == :bulk(:point(query))
}

test "whatever follows POINT, it's a point, and so gets a row" (rest: List<u8>) {
  expect parse_command(concat(["POINT ", rest])) is :bulk(:point(_))
}

test "a line that isn't UTF-8 is refused" {
  expect parse_command(concat(["AUTH ", [0xff]])) fails :unknown
  expect parse_command(concat(["RENAME office a ", [0xff]])) fails :bad
  expect parse_load_line(concat(["BOUNDARY council ", [0xff], " 2020-01-01 -"])) fails :bad
}

fn is_name(name: Str) -> Bool {
  _ = parse_load_line("BOUNDARY council {name} 2020-01-01 -".bytes) catch _ { return false }
  true
}

test "a name has up to 100 bytes, and nothing that could split a reply" {
  expect is_name("x".repeat(100)) and is_name("ô".repeat(50))
  expect not is_name("x".repeat(101)) and not is_name("ô".repeat(51))
  expect not is_name("a{each("\t", "\r", "\u{0}", "\u{1b}", "\u{85}", "\u{a0}", "\u{2028}")}b")
}

// If they disagreed, the server would wait for a load's end that it had already read.
test "every line that's read as COMMIT ends the load" {
  padding = each("", " ", "\t", "\r", "\u{b}", "\u{c}", "\u{a0}", "\u{2003}")
  line = each("{padding}COMMIT", "COMMIT{padding}")
  is_commit = (parse_load_line(line.bytes) is :commit) catch _ { false }
  expect ends_load(line.bytes) == is_commit
}
