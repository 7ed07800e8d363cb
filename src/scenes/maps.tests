// The lines that several files of scenes send, and what they expect back.

pub const wider_west = "BOUNDARY council west 2027-04-01 -\nRING 0 0 120 0 120 100 0 100\n"
pub const narrower_east = "BOUNDARY council east 2027-04-01 -\nRING 120 0 200 0 200 100 120 100\n"
pub const vale = "BOUNDARY school vale 2020-01-01 -\nRING 0 0 200 0 200 100 0 100\n"
pub const west_from_2030 = "DROP council west 2030-01-01 -\n"
pub const in_west = "POINT 50 50 2027-01-09 0\n"
pub const in_east = "POINT 150 50 2027-01-09 0\n"

// The lines for a district that's 100 wide and 100 high, and whose southwest corner is (west, 0).
pub fn block(district: Str, west: Int, dates: Str = "2020-01-01 -") -> Text {
  "BOUNDARY {district} {dates}\nRING {west} 0 {west + 100} 0 {west + 100} 100 {west} 100\n"
}

pub fn two_councils() -> Text { block("council west", 0) + block("council east", 100) }

pub fn row_of_offices(count: Size) -> Text {
  List.filled_by(count, i => block("office {i.zero_pad(3)}", i * 100)).join("")
}

pub fn all_possible(count: Size) -> Text {
  List.filled_by(count, i => " possible:office/{i.zero_pad(3)}").join("")
}

// 1,001 schools in a row, of which the last closes in 2030, and a shire around them during 2028.
pub fn schools_and_shire() -> Text {
  schools = List.filled_by(1001, i => {
    (west, east) = (10 * i, 10 * i + 10)
    until = if i == 1000 { "2030-01-01" } else { "-" }
    ring = "RING {west} 0 {east} 0 {east} 10 {west} 10"
    "BOUNDARY school s{i.zero_pad(4)} 2020-01-01 {until}\n{ring}\n"
  })

  schools.join("")
    + "BOUNDARY council shire 2028-01-01 2029-01-01\n"
    + "RING -20000 -20000 20000 -20000 20000 20000 -20000 20000\n"
}
