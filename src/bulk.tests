import ./atlas { Atlas }
import ./boundaries { Boundary }
import ./plane { Circle }
import ./samples { at, boundary, date, square }

fn edition_of(boundaries: [Boundary]) -> Edition {
  Edition { number: 1, atlas: Frozen.of(Atlas.of(boundaries)) }
}

fn point(x: plane.Coordinate) -> Query {
  Query { circle: Circle { center: at(x, 5), radius: 0 }, date: date("2027-01-09") }
}

type Step = inside | outside | malformed | credit(u8) | batch

test "rows come once each, in order and within the credit" (steps: List<Step>) {
  edition = edition_of([boundary("a", [square(0, 0, 9)])])
  var call = Bulk(tasks.Notify.new())
  var expected = List<Text>(), sent = List<Text>(), credit = 0
  for step in steps {
    number = expected.size + 1
    match step {
      :inside => {
        call.add_point(point(5))
        expected.push("ROW {number} certain:council/a\n")
      }
      :outside => {
        call.add_point(point(50))
        expected.push("ROW {number}\n")
      }
      :malformed => {
        call.add_point(none)
        expected.push("ROW {number} ERR bad\n")
      }
      :credit(rows) => {
        call.add_credit(rows % 4)
        credit += rows % 4
      }
      :batch => {
        rows = call.next_rows(edition)
        call.mark_sent(rows.size)
        sent.append(rows)
        expect sent == expected.first_items(credit)
      }
    }
  }
}

test "a client gets room for one more point with each row" {
  var call = Bulk(tasks.Notify.new())
  for _ in 0..window { call.add_point(point(5)) }

  expect call.add_point(point(5)) fails :overrun
  call.add_credit(1)
  call.mark_sent(1)
  expect call.add_point(point(5)) succeeds
  expect call.add_point(point(5)) fails :overrun
}

// The first rows of a list whose ten points are each in this many districts.
fn first_batch_in_a_pile(count: Size) -> List<Text> {
  edition = edition_of(List.filled_by(count, i => boundary(i.zero_pad(30), [square(0, 0, 9)])))
  var call = Bulk(tasks.Notify.new())
  for _ in 0..10 { call.add_point(point(5)) }

  call.add_credit(10)
  call.next_rows(edition)
}

test "long rows make a short batch" { expect first_batch_in_a_pile(1000).size == 2 }

test "a row that's too wide ends its batch" {
  expect first_batch_in_a_pile(1001) == ["ROW 1 ERR too_wide\n"]
}
