import ./samples { Row, event_of }

// Each row wins on one part of the order, and loses on the parts after it where it can.
const in_order: List<Row> = [
  :expire(:bo, 0),
  :refund(:ann, :b, 1, 1, :mistake),
  :refund(:bo, :a, 1, 1, :mistake),
  :refund(:bo, :b, 1, none, :mistake),
  :refund(:bo, :b, 1, 0, :agreed),
  :refund(:bo, :b, 1, 0, :mistake),
  :revoke(:ann, :b, 1, 1441, :mistake),
  :revoke(:bo, :a, 1, 1441, :mistake),
  :revoke(:bo, :b, 1, 1440, :mistake),
  :revoke(:bo, :b, 1, 1441, :agreed),
  :revoke(:bo, :b, 1, 1441, :mistake),
  :cancel(:ann, :b, 1, 1441, 4),
  :cancel(:bo, :a, 1, 1441, 3),
  :cancel(:bo, :b, 1, 1440, 2),
  :cancel(:bo, :b, 1, 1441, 1),
  :cancel(:bo, :b, 1, 1441, 2),
  :award(:ann, :b, 1, 1441, 4, :mistake),
  :award(:bo, :a, 1, 1441, 3, :mistake),
  :award(:bo, :b, 1, 1440, 2, :mistake),
  :award(:bo, :b, 1, 1441, 1, :mistake),
  :award(:bo, :b, 1, 1441, 2, :agreed),
  :award(:bo, :b, 1, 1441, 2, :mistake),
  :book(:ann, :b, 1, 1),
  :book(:bo, :a, 1, 1),
  :book(:bo, :b, 1, none),
  :book(:bo, :b, 1, 0),
  :book(:bo, :b, 1, 1),
  :expire(:ann, 1),
  :expire(:bo, 1),
  :cancel(:ann, :a, 2, 1439, 1),
]

test "rows go by minute, kind, student, lesson, start, expiry and note" {
  rows = in_order.map(event_of)
  expect in_time_order(rows) == rows
  expect in_time_order(rows.reversed()) == rows
}
