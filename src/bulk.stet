// One bulk call: the points that await an answer, and the credit in each direction. Nothing here
// waits.
import tasks
import ./atlas { Query }
import ./protocol { Rejection }
import ./state { Edition }

// The client's credit at the start. It gets one back for each row.
pub const window = 1024

// A batch is kept small, because other work waits for its turn.
const max_batch_rows = 256
const max_batch_bytes = 64 << 10

pub type Bulk {
  pub readonly key: tasks.Notify,           // `calls` keeps its edition under this.
  pub readonly waiting: List<Query?> = [],  // A malformed point is none, and still gets its row.
  pub readonly rows_granted: Size = 0,
  pub readonly rows_sent: Size = 0,
  pub readonly has_all_points: Bool = false,
}
  claim @rows_sent <= @rows_granted and @waiting.size <= window
  claim every method { @key == old @key }

pub fn Bulk.new(key: tasks.Notify) -> Bulk { Bulk { key } }

pub fn Bulk.add_point(edit self, point: Query?) {
  claim succeeds == (not old @has_all_points and old @waiting.size < window)
  claim @waiting == if succeeds { old @waiting + [point] } else { old @waiting }
  claim @rows_granted == old @rows_granted and @rows_sent == old @rows_sent

  if @has_all_points { fail Rejection.order }
  if @waiting.size >= window { fail Rejection.overrun }
  @waiting.push(point)
}

pub fn Bulk.add_credit(edit self, rows: Size) {
  claim succeeds == (old @rows_granted + rows <= 1 << 56)
  claim @rows_granted == old @rows_granted + if succeeds { rows } else { 0 }
  claim @waiting == old @waiting and @rows_sent == old @rows_sent

  @rows_granted = Size.of(@rows_granted + rows) else fail Rejection.overrun
}

pub fn Bulk.end_points(edit self) {
  claim succeeds == not old @has_all_points
  claim identical(self, Bulk { ..old self, has_all_points: true })

  if @has_all_points { fail Rejection.order }
  @has_all_points = true
}

// How many rows have both a point and credit.
pub fn Bulk.rows_due(self) -> Size { min(@waiting.size, @rows_granted - @rows_sent) }

// Whether the client is holding back the credit for some point.
pub fn Bulk.is_paused(self) -> Bool { @waiting.size > @rows_due() }

pub fn Bulk.is_done(self) -> Bool { @has_all_points and @waiting.is_empty() }

// Works out some of the rows that are due. Call `mark_sent` with their number.
pub fn Bulk.next_rows(self, edition: Edition) -> List<Text> {
  claim result.size <= @rows_due() and (result.size > 0) == (@rows_due() > 0)
  claim every i, row in result { row == row_for(edition, @rows_sent + i + 1, @waiting[i]) }

  var rows = List<Text>(), bytes = 0
  for i in 0..min(@rows_due(), max_batch_rows) {
    row = row_for(edition, @rows_sent + i + 1, @waiting[i])
    bytes += row.size
    was_too_wide = row.ends_with(protocol.too_wide)  // It's short, but took more work than any.
    rows.push(row)
    if bytes >= max_batch_bytes or was_too_wide { break }
  }

  rows
}

// Some rows, ready to send.
pub data Batch { count: Size, text: Text }

pub fn Bulk.next_batch(self, edition: Edition) -> Batch {
  claim result.count == @next_rows(edition).size and result.text == @next_rows(edition).join("")

  rows = @next_rows(edition)
  Batch { count: rows.size, text: rows.join("") }
}

// It has only gained points and credit since, so the rows that were next then are still next.
pub spec fn Bulk.extends(self, earlier: Bulk) -> Bool {
  @key == earlier.key
    and @rows_sent == earlier.rows_sent
    and @rows_granted >= earlier.rows_granted
    and @waiting.starts_with(earlier.waiting)
}

fn row_for(edition: Edition, number: Int, point: Query?) -> Text {
  query = point else return "ROW {number} ERR bad\n"
  matches = edition.atlas.look_up(query) else return "ROW {number} {protocol.too_wide}"
  "ROW {number}{protocol.describe(matches)}\n"
}

pub fn Bulk.mark_sent(edit self, count: Size) {
  require count <= @rows_due()

  claim @waiting == (old @waiting)[count..] and @rows_sent == old @rows_sent + count
  claim @rows_granted == old @rows_granted

  @waiting.remove_range(0, count)
  @rows_sent += count
}
