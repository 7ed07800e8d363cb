// Lets one task tell another that its work is over.
import tasks

pub shared port Bell = Chime { ring, has_rung }

pub type Chime { is_rung: Bool = false }

pub fn Chime.new() -> Chime { Chime {} }

// Wakes whoever is waiting on the key.
fn Chime.ring(edit self, key: tasks.Notify) {
  @is_rung = true
  key.wake_all()
}

fn Chime.has_rung(self) -> Bool { @is_rung }
