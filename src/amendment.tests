import ./samples { amendment_of, drop, map_of, tile }

// Each boundary of the amended map, as its name, its west side and its years.
fn amended(map: Str, lines: Str) -> List<Text> {
  Atlas.sorted(amendment_of(lines).applied_to(map_of(map))).areas.map(area => {
    until = area.period.until.map(date => "{date.year}") else ""
    "{area.district.name}@{area.shape.bounds().west} {area.period.from.year}-{until}"
  })
}

test "an old boundary may be shortened, removed or split" {
  map = tile("council a", 0, 2020, 2030) + tile("council b", 10)
  for (from, until, left) in [
    (2010, 2020, "a@0 2020-2030,"),
    (2010, 2025, "a@0 2025-2030,"),
    (2020, 2030, ""),
    (2010, 0, ""),
    (2022, 2024, "a@0 2020-2022,a@0 2024-2030,"),
    (2025, 2030, "a@0 2020-2025,"),
    (2025, 0, "a@0 2020-2025,"),
    (2030, 0, "a@0 2020-2030,"),
  ] {
    expect amended(map, drop("council a", from, until)).join(",") == "{left}b@10 2020-"
  }
}

test "one line may cut several boundaries, and several lines one" {
  map = tile("council a", 0, 2020, 2022)
    + tile("council a", 1, 2022, 2024)
    + tile("council a", 2, 2025)
  expect amended(map, tile("council a", 9, 2021, 2026))
    == ["a@0 2020-2021", "a@9 2021-2026", "a@2 2026-"]

  lines =
    drop("council a", 2030, 2031) + drop("council a", 2026, 2027) + tile("council a", 9, 2027, 2028)
  expect amended(map, lines)[2..]
    == ["a@2 2025-2026", "a@9 2027-2028", "a@2 2028-2030", "a@2 2031-"]
}

test "pieces aren't joined, and a name in another kind is another district" {
  expect amended(tile("council a", 0), tile("council a", 0, 2022, 2023) + tile("school a", 5))
    == ["a@0 2020-2022", "a@0 2022-2023", "a@0 2023-", "a@5 2020-"]
}
