// Why the areas that are kept, the pieces and an amendment's own areas make the amended map.
part of amendment

proof fn parts_make_the_whole(
  change: Amendment,
  before: [Frozen<Area>],
  kept: [Frozen<Area>],
  pieces: [Frozen<Area>],
) {
  require every area in kept + pieces {
    every date: time.Date {
      if area.period.has(date) {
        not change.names(area.district, date) and agree(before, area, date)
      }
    }
  }

  require every area in before {
    every date: time.Date {
      if area.period.has(date) and not change.names(area.district, date) {
        agree(pieces, area, date) or agree(kept, area, date)
      }
    }
  }

  claim change.turns(before, kept + pieces + change.areas)
}
