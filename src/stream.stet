// Runs a connection's bulk calls, one at a time.
import server/listener
import ./bulk { Bulk }
import ./lanes
import ./protocol { BulkLine, Rejection }
import ./state

// An open call keeps its edition in memory, so it can't be allowed to stay open for good.
const max_age = 1h

type OpenCall { progress: Bulk, began: MonotonicTime }
pub type Stream { call: OpenCall? = none }

pub fn Stream.new() -> Stream { Stream {} }

pub fn Stream.handle(edit self, edit connection: listener.Connection, line: BulkLine) {
  match line {
    :begin => {
      if @call is not none { fail Rejection.order }
      edition = state.current() else fail Rejection.unloaded
      @call = OpenCall { progress: Bulk(edition), began: Clock.monotonic() }
      connection.send("READY {edition.number} {bulk.window}\n")
    }
    :point(point) => {
      edit call = @call else fail Rejection.order
      call.progress.add_point(point)
    }
    :end => {
      edit call = @call else fail Rejection.order
      call.progress.end_points()
      @finish_if_done(edit connection)
    }

    // These two may cross with the call's DONE, so they're ignored when no call is open.
    :credit(rows) => if edit @call is some(call) { call.progress.add_credit(rows) }
    :cancel => if @call.take() is some(call) {
      connection.send("CANCELED {call.progress.rows_sent}\n")
    }
  }
}

pub fn Stream.check_age(self) {
  if @call is some(call) and Clock.monotonic() - call.began > max_age { fail Rejection.expired }
}

pub fn Stream.has_work(self) -> Bool { @call is some(call) and call.progress.rows_due() > 0 }

pub fn Stream.send_batch(edit self, edit connection: listener.Connection) {
  claim before lanes.run(lane, _) { lane is :bulk }

  edit call = @call else panic("a batch is only sent when there's work")
  connection.flush()  // Replies that are ready mustn't wait for the batch.
  (count, text) = lanes.run(:bulk, () => {
    rows = call.progress.next_rows()
    (rows.size, rows.join(""))
  })

  call.progress.mark_sent(count)
  connection.send(text)
  if not call.progress.has_all_points { connection.send("CREDIT {count}\n") }
  @finish_if_done(edit connection)
}

fn Stream.finish_if_done(edit self, edit connection: listener.Connection) {
  if @call is some(call) and call.progress.is_done() {
    connection.send("DONE {call.progress.rows_sent}\n")
    @call = none
  }
}
