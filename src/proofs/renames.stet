// Why an amendment that was safe before a rename still is, if it uses neither of the two names.
part of vetting

// Nothing had the new name, so a rename swaps the two. Doing that again undoes it.
spec fn swapped(district: District, rename: Rename) -> District {
  if district == rename.renamed() { rename.district } else { rename.applied_to(district) }
}

spec fn are_swapped(a: [Frozen<Area>], b: [Frozen<Area>], rename: Rename) -> Bool {
  a.size == b.size and every i, area in a {
    b[i].district == swapped(area.district, rename)
      and b[i].period == area.period
      and b[i].shape.rings == area.shape.rings
  }
}

pub spec fn avoids(amendment: Amendment, rename: Rename) -> Bool {
  every target in amendment.targets {
    target.district != rename.district and target.district != rename.renamed()
  }
}

proof fn swap_keeps_overlaps(a: [Frozen<Area>], b: [Frozen<Area>], rename: Rename) {
  require are_swapped(a, b, rename)

  claim every first: District {
    every second: District {
      every date: time.Date {
        if overlap_on(a, first, second, date) {
          overlap_on(b, swapped(first, rename), swapped(second, rename), date)
        }
      }
    }
  }
}

proof fn swap_keeps_amendments(
  amendment: Amendment,
  rename: Rename,
  before: [Frozen<Area>],
  after: [Frozen<Area>],
  swapped_before: [Frozen<Area>],
  swapped_after: [Frozen<Area>],
) {
  require avoids(amendment, rename), amendment.turns(before, after)
  require are_swapped(before, swapped_before, rename), are_swapped(after, swapped_after, rename)

  claim amendment.turns(swapped_before, swapped_after)
}

proof fn renamed_map_gains_no_overlap(
  amendment: Amendment,
  rename: Rename,
  was: Atlas,
  now: [Frozen<Area>],
  after: [Frozen<Area>],
) {
  require is_safe(amendment, was), avoids(amendment, rename)
  require are_swapped(was.areas, now, rename), amendment.turns(now, after)

  claim has_no_new_overlap(now, after)

  // With the old name put back, it's the map that was vetted.
  spec undone =
    after.map(area => Frozen.of(Area { ..area, district: swapped(area.district, rename) }))
  swap_keeps_amendments(amendment, rename, now, after, was.areas, undone)

  // This is where the vetting is used.
  prove has_no_new_overlap(was.areas, undone) by { unfold is_safe(amendment, was) }
  swap_keeps_overlaps(after, undone, rename)
  swap_keeps_overlaps(was.areas, now, rename)
}

pub proof fn rename_keeps_amendments_safe(
  rename: Rename,
  was: Atlas,
  renamed: [Frozen<Area>],
  now: Atlas,
) {
  require every area in was.areas { area.district != rename.renamed() }
  require atlas.are_renamed(was.areas, renamed, rename), is_permutation(now.areas, renamed)

  claim every amendment: Amendment {
    if is_safe(amendment, was) and avoids(amendment, rename) { is_safe(amendment, now) }
  } by {
    stays_safe(amendment, rename, was, renamed, now)
  }
}

proof fn stays_safe(
  amendment: Amendment,
  rename: Rename,
  was: Atlas,
  renamed: [Frozen<Area>],
  now: Atlas,
) {
  require is_safe(amendment, was), avoids(amendment, rename)
  require are_swapped(was.areas, renamed, rename), is_permutation(now.areas, renamed)

  claim is_safe(amendment, now)

  prove every after: List<Frozen<Area>> {
    if amendment.turns(now.areas, after) { has_no_new_overlap(now.areas, after) }
  } by {
    renamed_map_gains_no_overlap(amendment, rename, was, renamed, after)
  }
}
