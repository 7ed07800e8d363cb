// Runs a connection's bulk calls, one at a time.
import tasks
import server/listener
import ./bulk { Batch, Bulk }
import ./calls { Calls, Ticket }
import ./lanes
import ./protocol { BulkLine, Rejection }
import ./state { Edition }

// An open call keeps its edition in memory, so it can't be allowed to stay open for good.
const max_age = 1h

type OpenCall { progress: Bulk, began: MonotonicTime, ticket: Ticket }

pub type Stream { call: OpenCall? = none }
  // Nothing swaps an open call's edition, or gives it more time.
  claim every method {
    if old @call is some(was) and @call is some(now) {
      now.progress.key == was.progress.key and now.began == was.began
    }
  }

pub fn Stream.new() -> Stream { Stream {} }

// Whether a call is open, and has only gained points and credit since it was as given.
pub spec fn Stream.extends(self, earlier: Bulk) -> Bool {
  @call is some(now) and now.progress.extends(earlier)
}

pub fn Stream.handle(edit self, edit connection: listener.Connection, line: BulkLine) {
  // Only CREDIT gives credit, and only sending a batch uses it.
  claim if succeeds and old @call is some(was) and @call is some(now) {
    now.progress.rows_sent == was.progress.rows_sent
      and now.progress.rows_granted
        == was.progress.rows_granted + if line is :credit(rows) { rows } else { 0 }
  }

  // Only POINT changes the list, and it goes at the end.
  claim if succeeds and old @call is some(was) and @call is some(now) {
    now.progress.waiting == was.progress.waiting + if line is :point(point) { [point] } else { [] }
  }

  // Only CANCEL drops a point that hasn't had its row.
  claim if old @call is some(was) and @call is none {
    line is :cancel or (line is :end and was.progress.waiting.is_empty())
  }

  // It says how many rows were sent.
  claim if succeeds and line is :cancel and old @call is some(was) {
    @call is none and any listener.Connection.send(_, bytes) returned _ {
      bytes == "CANCELED {was.progress.rows_sent}\n".bytes
    }
  }

  // A new call inherits nothing.
  claim if old @call is none and @call is some(now) {
    now.progress.rows_granted == 0 and now.progress.waiting.is_empty()
  }

  match line {
    :begin => {
      if @call is not none { fail Rejection.order }
      edition = state.current() else fail Rejection.unloaded
      number = edition.number
      ticket = calls.open(edition)
      @call = OpenCall { progress: Bulk(ticket.key), began: Clock.monotonic(), ticket }
      connection.send("READY {number} {bulk.window}\n")
    }
    :point(point) => {
      edit call = @call else fail Rejection.order
      call.progress.add_point(point)
    }
    :end => {
      edit call = @call else fail Rejection.order
      call.progress.end_points()
      @finish_if_done(edit connection)
    }

    // These two may cross with the call's DONE, so they're ignored when no call is open.
    :credit(rows) => if edit @call is some(call) { call.progress.add_credit(rows) }
    :cancel => if @call.take() is some(call) {
      connection.send("CANCELED {call.progress.rows_sent}\n")
    }
  }
}

pub fn Stream.check_expiry(self) {
  call = @call else return
  if call.time_left() < 0s or call.was_ended() { fail Rejection.expired }
}

fn OpenCall.time_left(self) -> Duration { max_age - (Clock.monotonic() - @began) }

fn OpenCall.was_ended(self) -> Bool { Calls.edition_of(@progress.key) is none }

pub fn Stream.is_open(self) -> Bool { @call is not none }

// Waits for the client to send more, and fails if the open call expires first.
pub fn Stream.wait_for_input(self, edit connection: listener.Connection) {
  call = @call else panic("a call is open")
  is_paused = call.progress.is_paused()
  patience = if is_paused { call.time_left() } else { connection.idle_timeout }
  connection.mark_idle()
  match connection.wait_for_more_input_or(call.progress.key, patience, () => call.was_ended()) {
    :input => {}
    :condition_met => fail Rejection.expired
    :timed_out if is_paused => fail Rejection.expired
    :timed_out => fail listener.EndReason.idle
  }
}

// A paused client may leave replies unread until a minute after its call's hour. For any other it's
// none, which is the listener's own limit.
pub fn Stream.write_timeout(self) -> Duration? {
  call = try @call
  if call.progress.is_paused() { call.time_left() + 1m } else { none }
}

pub fn Stream.has_work(self) -> Bool { @call is some(call) and call.progress.rows_due() > 0 }

pub fn Stream.progress(self) -> Bulk { @call?.progress else panic("a call is open") }

// Waits for the call's turn among the bulk lists. It gives up if the call is ended meanwhile.
pub fn work_out(progress: Bulk) -> Batch {
  claim before lanes.run(lane, _, _) { lane is :bulk }
  claim if succeeds {
    any Calls.edition_of(key) returned some(edition) {
      key == progress.key and result == progress.next_batch(edition)
    }
  }

  tasks.cancel_on_wake(progress.key, () => {
    lanes.run(:bulk, () => Calls.edition_of(progress.key), edition => progress.next_batch(edition))
  })
}

pub fn Stream.send_batch(edit self, edit connection: listener.Connection, batch: Batch) {
  // Whatever lines came while the batch was worked out, it's still the call's next rows.
  proved require any earlier: Bulk {
    @extends(earlier) and any edition: Edition { batch == earlier.next_batch(edition) }
  }

  // It sends those rows.
  claim if succeeds {
    any listener.Connection.send(_, bytes) returned _ { bytes == batch.text.bytes }
  }

  // It sends them only once.
  claim before listener.Connection.send(_, bytes) {
    listener.Connection.send never called
      or bytes.starts_with("CREDIT ")
      or bytes.starts_with("DONE ")
  }

  // The call moves on by just that many, and only ends after its last row.
  claim if succeeds and old @call is some(was) {
    if @call is some(now) {
      now.progress.waiting == was.progress.waiting[batch.count..]
        and now.progress.rows_sent == was.progress.rows_sent + batch.count
        and now.progress.rows_granted == was.progress.rows_granted
    } else {
      was.progress.has_all_points and batch.count == was.progress.waiting.size
    }
  }

  edit call = @call else panic("a batch is only sent when there's work")
  call.progress.mark_sent(batch.count)
  connection.send(batch.text)
  if not call.progress.has_all_points { connection.send("CREDIT {batch.count}\n") }
  @finish_if_done(edit connection)
}

fn Stream.finish_if_done(edit self, edit connection: listener.Connection) {
  if @call is some(call) and call.progress.is_done() {
    connection.send("DONE {call.progress.rows_sent}\n")
    @call = none
  }
}
