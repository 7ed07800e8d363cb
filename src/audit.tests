import random
import ./boundaries { Boundary, Kind }
import ./samples { at, boundary, date, model_contains, scribble, square }

test "only districts of one kind, in force on the same date, overlap" {
  here = square(0, 0, 9)
  report = report_on(Atlas.of([
    boundary("a", [here], until: "2024-01-01"),
    boundary("b", [here], from: "2024-01-01"),
    boundary("c", [here], from: "2023-06-01", until: "2023-07-01"),
    boundary("d", [here], :school),
  ]))

  expect report.is_complete
  expect report.overlaps == [
    Overlap {
      first: District { kind: :council, name: "a" },
      second: District { kind: :council, name: "c" },
      place: at(0, 0),
      period: Period { from: date("2023-06-01"), until: date("2023-07-01") },
    },
  ]
}

test "a report says when it has left overlaps out" {
  three_copies = Atlas.of(List.filled_by(3, i => boundary("d{i}", [square(0, 0, 9)])))
  expect report_on(three_copies, 3).is_complete

  short = report_on(three_copies, 2)
  expect short.overlaps.size == 2 and not short.is_complete
}

test "the report has each pair that shares a point and a year, and no other" (seed: u16) {
  var rng = random.new(seed), all = List<Boundary>(), years = List<(Int, Int)>()
  for i in 0..10 {
    from = 2020 + rng.below(3)
    until = from + 1 + rng.below(2)
    years.push((from, until))
    kind = Kind.all[rng.below(2)]
    all.push(boundary("d{i}", scribble(edit rng, 6), kind, "{from}-01-01", "{until}-01-01"))
  }

  var expected = List<(District, District)>()
  for i, a in all {
    for j in i + 1..all.size {
      b = all[j]
      shares_year = years[i].0 < years[j].1 and years[j].0 < years[i].1
      shares_point = List
        .filled_by(36, n => at(n % 6, n / 6))
        .any(point => model_contains(a.rings, point) and model_contains(b.rings, point))
      if a.district.kind == b.district.kind and shares_year and shares_point {
        expected.push((a.district, b.district))
      }
    }
  }

  expect report_on(Atlas.of(all)).overlaps.map(found => (found.first, found.second)) == expected
}
