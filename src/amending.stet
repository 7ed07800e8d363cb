// Carries out an AMEND whose lines have all been read: it checks them, vets them against the latest
// edition, and saves them unless a border has moved since.
import cores
import tasks
import server/listener
import server/slots
import ./amendment { Amendment }
import ./atlas { Area, Atlas }
import ./boundaries { Boundary }
import ./draft { Draft }
import ./protocol { Rejection }
import ./room
import ./saving
import ./staff { Staff }
import ./state { database, Edition, Saved }
import ./vetting

const max_vetting_time = 30s

pub fn carry_out(staff: Staff, take lines: Draft, worked_from: Int) -> Saved {
  claim if succeeds { state.amend returned some(result) }

  size = lines.size()
  items = lines.finish()
  targets = draft.targets_of(items)
  boundaries = draft.boundaries_of(items)
  saving.check_rings(boundaries)
  room.make_to_save_amendment(size)
  amendment = Amendment.of(targets, build_areas(boundaries))
  vet_and_save(staff, amendment, boundaries, worked_from)
}

fn build_areas(boundaries: [Boundary]) -> List<Frozen<Area>> {
  claim if succeeds { atlas.are_areas_of(result, boundaries) }

  cores.compute(() => atlas.areas_of(boundaries)) else fail Rejection.busy
}

fn vet_and_save(
  staff: Staff,
  amendment: Amendment,
  boundaries: [Boundary],
  worked_from: Int,
) -> Saved {
  proved require atlas.are_areas_of(amendment.areas, boundaries)
  proved require every boundary in boundaries { not boundary.repeats_a_ring() }

  // What's saved has passed its vetting, on the edition that it's made to.
  claim before state.amend(_, saved, _, named, number) {
    identical(saved, amendment)
      and named == worked_from
      and vet_on_latest(amendment, _) returned number
  }

  claim if succeeds { state.amend returned some(result) }

  // It's first vetted out of turn, so that one that's too slow holds up nobody. If another was
  // saved meanwhile, it's vetted again in its turn, where others can't keep getting ahead of it.
  // Renames take no turn, since they leave its vetting good.
  var vetted = vet_on_latest(amendment, worked_from)
  slots.run_when_free("amendments", () => 1, forever, () => {
    loop {
      if not database.state().has_borders_of(vetted) {
        vetted = vet_on_latest(amendment, worked_from)
      }

      if state.amend(staff, amendment, boundaries, worked_from, vetted) is some(saved) {
        return saved
      }
    }
  }) else fail listener.EndReason.aborted
}

// Returns the number of the edition that it may be made to.
fn vet_on_latest(amendment: Amendment, worked_from: Int) -> Int {
  claim if succeeds { worked_from <= result }
  claim if succeeds {
    any latest_unless_stale(_, _) returned latest {
      latest.number == result and vetting.is_safe(amendment, latest.atlas)
    }
  }

  edition = latest_unless_stale(amendment, worked_from)
  has_passed = tasks.cancel_when(
    () => vet_elsewhere(amendment, edition.atlas),
    () => { _ = tasks.sleep(max_vetting_time) },
  )
  if has_passed { return edition.number }

  _ = latest_unless_stale(amendment, worked_from)  // That refusal would come first.
  fail Rejection.too_slow
}

// It's vetted on another thread, while lookups go on. Returns false if that's canceled.
fn vet_elsewhere(amendment: Amendment, before: Atlas) -> Bool {
  claim if succeeds and result { vetting.is_safe(amendment, before) }

  usable_memory = room.usable_memory()
  has_passed = cores.compute(() => {
    vetting.vet(amendment, before, usable_memory)
    true  // so that a proof can tell that it ran to its end
  })

  has_passed == true
}

fn latest_unless_stale(amendment: Amendment, worked_from: Int) -> Edition {
  claim if succeeds { worked_from <= result.number }

  saved = database.state()
  edition = saved.latest() else fail Rejection.unloaded
  is_stale =
    cores.compute(() => saved.is_stale(amendment, worked_from)) else fail listener.EndReason.aborted
  if is_stale { fail Rejection.stale }

  edition
}
