// Carries out a LOAD whose lines have all been read: it checks them, indexes them and saves them.
import cores
import ./atlas { Atlas }
import ./boundaries { Boundary, are_in_order }
import ./draft { Draft }
import ./protocol { Rejection }
import ./room
import ./saving
import ./staff { Staff }
import ./state { Saved }

pub fn carry_out(staff: Staff, take lines: Draft) -> Saved {
  size = lines.size()
  boundaries = draft.boundaries_of(lines.finish())
  saving.check_rings(boundaries)
  room.make_to_save_load(size, staff)
  atlas = build_index(boundaries)
  Saved { edition: state.publish(staff, boundaries, atlas), count: boundaries.size }
}

// It's built on another thread, while lookups go on with the old one.
fn build_index(boundaries: [Boundary]) -> Frozen<Atlas> {
  claim if succeeds { result.is_index_of(boundaries) }
  claim if succeeds and are_in_order(boundaries) { result.is_in_order() }

  cores.compute(() => Frozen.of(Atlas.of(boundaries))) else fail Rejection.busy
}
