// Carries out a SHOW: it sends one district's boundaries, as a load would give them.
import server/listener
import ./boundaries { Boundary, District }
import ./lanes
import ./protocol { Rejection }
import ./staff { Staff }
import ./state { database, State }

const max_corners_per_line = 1000
const chunk_size = 32 << 10

// A district may have millions of corners, so they're sent a little at a time, from one snapshot.
pub fn send_district(edit connection: listener.Connection, _staff: Staff, district: District) {
  saved = database.state()
  edition = saved.latest() else fail Rejection.unloaded
  rows = edition.atlas.history(district).map(area => area.row)
  count = rows.sum(row => saved.read_row(row, line_count))
  var text = "SHOWN {edition.number} {count}\n"
  for row in rows {
    saved.read_row(row, boundary => add_lines(edit connection, edit text, boundary))
  }

  connection.send(text)
}

fn line_count(boundary: Boundary) -> Int {
  1 + boundary.rings.sum(ring => ring.size.ceil_div(max_corners_per_line))
}

// It sends the text, and clears it, whenever there's a chunk of it.
fn add_lines(edit connection: listener.Connection, edit text: Text, boundary: Boundary) {
  district = boundary.district
  text.add("BOUNDARY {district.kind.name} {district.name} {boundary.period.words()}\n")
  for ring in boundary.rings {
    for i, corners in ring.chunks(max_corners_per_line) {
      text.add(if i == 0 { "RING" } else { "MORE" })
      for corner in corners { text.add(" {corner.x} {corner.y}") }

      text.add("\n")
      if text.size >= chunk_size {
        connection.send(replace(edit text, ""))
        if not lanes.give_way() { fail listener.EndReason.aborted }
      }
    }
  }
}
