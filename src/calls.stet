// Keeps the edition of each open bulk call. A connection only borrows it for a batch, so ending the
// call frees it whatever that connection is waiting for.
import tasks
import ./state { Edition }

pub shared port Calls = OpenCalls { add, remove, edition_of, end_oldest }

// A call's key is woken when the call is ended.
pub type OpenCalls { editions: Map<tasks.Notify, Edition> = Map() }
  // A call is never moved to another edition.
  claim every method {
    every key, was in old @editions {
      if @editions.get(key) is some(now) { identical(now, was) }
    }
  }

pub fn OpenCalls.new() -> OpenCalls { OpenCalls {} }

// The call's edition is kept until this is dropped, or the call is ended for room.
pub unique type Ticket { pub readonly key: tasks.Notify } cleanup Calls.remove(key)

pub fn open(take edition: Edition) -> Ticket {
  key = tasks.Notify.new()
  Calls.add(key, edition)
  Ticket { key }
}

fn OpenCalls.add(edit self, key: tasks.Notify, take edition: Edition) {
  claim (old @editions).has(key) or identical(@editions.get(key), some(old edition))

  if not @editions.has(key) { @editions[key] = edition }
}

fn OpenCalls.remove(edit self, key: tasks.Notify) { _ = @editions.swap_remove(key) }

// It's none once the call has been ended.
fn OpenCalls.edition_of(self, key: tasks.Notify) -> Edition? {
  claim identical(result, @editions.get(key))

  @editions.get(key)
}

// Ends the calls on the oldest edition that has any. Returns false if that's the latest, or none
// has.
fn OpenCalls.end_oldest(edit self, latest: Int) -> Bool {
  // No call is ended on the latest edition, or while one on an older edition is open.
  claim every key, was in old @editions {
    @editions.has(key)
      == (was.number >= latest or any _, other in old @editions { other.number < was.number })
  }

  claim result == any _, was in old @editions { was.number < latest }

  oldest = @editions.map((_, edition) => edition.number).min() else return false
  if oldest >= latest { return false }

  for key, edition in @editions {
    if edition.number == oldest { key.wake_all() }
  }

  @editions.retain((_, edition) => edition.number != oldest)
  true
}
