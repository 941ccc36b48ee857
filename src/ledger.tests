import ./account { CreditName }
import ./events { Booking, Cancellation, Revocation }
import ./samples { Lesson, Row, Student, cells_of, event_of, events_of, last_tick }

// A slow model of the written rules. Its only state is the log, which it searches each time.
type Model { log: List<Entry> = [] }

fn earned_by(grant: Cancellation) -> CreditName {
  CreditName { lesson: grant.lesson, starts: grant.starts }
}

fn Model.decisions(self, student: Str) -> List<Decision> {
  @log.filter(entry => entry.student == student).map(entry => entry.decision)
}

// The decisions that come after a grant.
fn Model.since(self, student: Str, grant: Cancellation) -> List<Decision> {
  history = @decisions(student)
  index = history.find_last_where(past => past is :granted(it) | :awarded(it, _) and it == grant)
  copy history[(index else panic("the grant is in the log")) + 1..]
}

fn revokes(decision: Decision, row: Cancellation) -> Bool {
  decision is :revoked(it, _) and (it.lesson, it.starts) == (row.lesson, row.starts)
}

// The grants that haven't been revoked.
fn Model.grants(self, student: Str) -> List<Cancellation> {
  @decisions(student)
    .filter_map(decision => if decision is :granted(it) | :awarded(it, _) { it } else { none })
    .filter(grant => not @since(student, grant).any(later => revokes(later, grant)))
}

// The spends, write-offs and refunds of a grant's credit.
fn Model.uses(self, student: Str, grant: Cancellation) -> List<Decision> {
  @since(student, grant).filter(decision => match decision {
    :spent(_, credit, _) | :expired(credit, _) => credit == earned_by(grant)
    :refunded(_, _, credit) => (credit.name, credit.starts) == (grant.lesson, grant.starts)
    else => false
  })
}

fn Model.unused(self, student: Str) -> List<Cancellation> {
  @grants(student).filter(grant => @uses(student, grant).last() is none | some(:refunded(_, _, _)))
}

// Whether a row with that time finds it spent or paid, given a credit's uses or a makeup's.
fn is_taken(uses: [Decision], at: Minute) -> Bool {
  uses.last() is some(:spent(_, _, _))
    or uses.any(past => past is :refunded(refund, _, _) and at < refund.at)
}

// A makeup's spends and refunds.
fn Model.payments(self, student: Str, row: Booking) -> List<Decision> {
  @decisions(student).filter(past => {
    past is :spent(seen, _, _) | :refunded(seen, _, _)
      and (seen.lesson, seen.starts) == (row.lesson, row.starts)
  })
}

fn Model.is_credited(self, student: Str, row: Cancellation) -> Bool {
  @grants(student).any(grant => grant.lesson == row.lesson and grant.starts == row.starts)
    or @decisions(student)
      .any(past => revokes(past, row) and past is :revoked(it, _) and row.at < it.at)
}

fn Model.cancel(self, student: Str, row: Cancellation) -> List<Decision> {
  history = @decisions(student)
  if history.has(:granted(row)) { return [] }
  is_credited = @is_credited(student, row)
  if not is_credited and row.at + 24 * 60 <= row.starts { return [:granted(row)] }
  if history.any(past => past is :not_granted(seen, _) and seen == row) { return [] }
  [:not_granted(row, if is_credited { :already_credited } else { :short_notice })]
}

fn Model.award(self, student: Str, row: Cancellation, note: Text) -> List<Decision> {
  history = @decisions(student)
  if history.has(:awarded(row, note)) { return [] }
  if not @is_credited(student, row) { return [:awarded(row, note)] }
  if history.has(:not_awarded(row, note)) { return [] }
  [:not_awarded(row, note)]
}

fn Model.book(self, student: Str, row: Booking) -> List<Decision> {
  history = @decisions(student)
  if history.any(past => past is :spent(seen, _, _) and seen == row) { return [] }
  is_paid = is_taken(@payments(student, row), row.at)

  var usable = @grants(student).filter(grant => grant.at <= row.at and row.at < grant.expires)
  usable.retain(grant => not is_taken(@uses(student, grant), row.at))
  usable.sort_by(grant => grant.at)
  usable.sort_by(grant => grant.expires)
  if not is_paid and usable.first() is some(grant) {
    was_written_off = @uses(student, grant).last() is some(:expired(_, _))
    return [
      :spent(
        row,
        earned_by(grant),
        if was_written_off { :booked_in_time } else { :earliest_expiry },
      ),
    ]
  }

  if history.any(past => past is :not_spent(seen, _) and seen == row) { return [] }
  [:not_spent(row, if is_paid { :already_paid } else { :no_credit })]
}

fn Model.refund(self, student: Str, row: Booking, note: Text) -> List<Decision> {
  history = @decisions(student)
  if history.any(past => past is :refunded(seen, why, _) and (seen, why) == (row, note)) {
    return []
  }

  if @payments(student, row).last() is some(:spent(paid, credit, _)) and paid.at < row.at {
    starts = credit.starts else panic("the model always gives a start")
    return [:refunded(row, note, events.Lesson { name: credit.lesson, starts })]
  }

  if history.has(:not_refunded(row, note)) { return [] }
  [:not_refunded(row, note)]
}

fn Model.revoke(self, student: Str, row: Revocation, note: Text) -> List<Decision> {
  history = @decisions(student)
  if history.has(:revoked(row, note)) { return [] }
  held = @grants(student).filter(grant => {
    (grant.lesson, grant.starts) == (row.lesson, row.starts) and grant.at < row.at
  })

  if held.any(grant => not is_taken(@uses(student, grant), row.at)) { return [:revoked(row, note)] }
  if history.any(past => past is :not_revoked(seen, why, _) and (seen, why) == (row, note)) {
    return []
  }

  [:not_revoked(row, note, if held.is_empty() { :not_credited } else { :credit_spent })]
}

// Sorts without the program's help, by the cells of the batch. Each sort is stable, so the last one
// counts most.
fn in_model_order(rows: [Event]) -> List<Event> {
  kinds = ["refund", "revoke", "cancel", "award", "makeup", "expire"]
  var table = rows.map(row => (row, cells_of(row)))
  table.sort_by(((_, cells)) => cells.note)
  table.sort_by(((_, cells)) => (cells.expires is not none, cells.expires else 0))
  table.sort_by(((_, cells)) => (cells.starts is not none, cells.starts else 0))
  table.sort_by(((_, cells)) => cells.lesson)
  table.sort_by(((_, cells)) => cells.student)
  table.sort_by(((_, cells)) => kinds.find(cells.event) else panic("every kind is listed"))
  table.sort_by(((_, cells)) => cells.at else panic("every row has a time"))
  table.map(((row, _)) => row)
}

fn Model.process(edit self, rows: [Event]) {
  for event in in_model_order(rows) {
    student = event.student
    decisions = match event.action {
      :cancel(row) => @cancel(student, row)
      :book(row) => @book(student, row)
      :expire(at) => @unused(student)
        .filter(grant => grant.expires <= at and not is_taken(@uses(student, grant), at))
        .map(grant => Decision.expired(earned_by(grant), at))
      :award(row, note) => @award(student, row, note)
      :refund(row, note) => @refund(student, row, note)
      :revoke(row, note) => @revoke(student, row, note)
    }

    for decision in decisions { @log.push(Entry { student, decision }) }
  }
}

fn Model.standings(self, now: Int) -> List<(Text, Standing)> {
  students = Student.all.map(student => "{student.name}").filter(name => @decisions(name).size > 0)
  students.map(student => {
    granted = @grants(student).size
    spent = @grants(student).count(grant => @uses(student, grant).last() is some(:spent(_, _, _)))
    balance = @unused(student).count(grant => now < grant.expires)
    (student, Standing { granted, spent, expired: granted - spent - balance, balance })
  })
}

test "several evenings agree with the model, even when rows come late or again" (
  evenings: [List<Row>; 3],
  is_crowded: Bool,
) {
  var ledger = Ledger.new(), model = Model {}, log = List<Entry>()
  for evening in [0, 1, 2, 0, 1] {
    rows = events_of(evenings[evening], is_crowded)
    log.append(ledger.process(rows).entries)
    model.process(rows)
    expect log == model.log
    for now in last_tick..last_tick + 5 { expect ledger.standings(now) == model.standings(now) }
  }
}

test "without revokes, each lesson that's cancelled in time or awarded earns exactly one credit" (
  evenings: [List<Row>; 3],
) {
  var ledger = Ledger.new()
  var timely = Set<(Text, Text, Minute)>(), credited = List<(Text, Text, Minute)>()
  for evening in evenings {
    rows = evening.filter(row => row is not :revoke(_, _, _, _, _))
    for row in rows.map(event_of) {
      if row.action is :cancel(it) and it.starts - it.at >= 1440 {
        timely.add((row.student, it.lesson, it.starts))
      }

      if row.action is :award(it, _) { timely.add((row.student, it.lesson, it.starts)) }
    }

    for entry in ledger.process(rows.map(event_of)).entries {
      if entry.decision is :granted(it) | :awarded(it, _) {
        credited.push((entry.student, it.lesson, it.starts))
      }
    }

    expect credited.sorted() == timely.keys().sorted()
  }
}

fn without_refusals(entries: [Entry]) -> List<Entry> {
  entries.filter(
    entry => entry.decision is not :not_granted(_, _)
      | :not_spent(_, _)
      | :not_awarded(_, _)
      | :not_refunded(_, _)
      | :not_revoked(_, _, _)
  )
}

test "an earlier refusal never costs a student a grant or a spend" (
  evenings: [List<Row>; 3],
  is_crowded: Bool,
) {
  var ledger = Ledger.new(), log = List<Entry>()
  for evening in [0, 1, 0, 2, 1, 0] {
    var never_refused = Ledger.new()
    for entry in without_refusals(log) { expect never_refused.restore(entry) }

    rows = events_of(evenings[evening], is_crowded)
    entries = ledger.process(rows).entries
    expect without_refusals(entries) == without_refusals(never_refused.process(rows).entries)
    log.append(entries)
  }
}

fn spend_of(entry: Entry) -> (Text, Booking, CreditName)? {
  :spent(booking, credit, _) = entry.decision else return none
  (entry.student, booking, credit)
}

test "a write-off never changes which credit pays for a makeup, or any standing" (
  evenings: [List<Row>; 3],
  is_crowded: Bool,
) {
  var ledger = Ledger.new(), never_expired = Ledger.new()
  for evening in [0, 1, 2, 0] {
    rows = events_of(evenings[evening], is_crowded)
    entries = ledger.process(rows).entries
    expected = never_expired.process(rows.filter(row => row.action is not :expire(_))).entries
    expect entries.filter_map(spend_of) == expected.filter_map(spend_of)
    expect ledger.standings(last_tick) == never_expired.standings(last_tick)
  }
}

// A decision that takes something (+1) or frees it (-1): a lesson's place for a credit, a makeup or
// a credit.
data Change { what: Text, at: Minute, step: Int }

fn changes(entry: Entry) -> List<Change> {
  match entry.decision {
    :granted(it) | :awarded(it, _) => [Change { what: "lesson {it.lesson}", at: it.at, step: 1 }]
    :revoked(it, _) => [Change { what: "lesson {it.lesson}", at: it.at, step: -1 }]
    :spent(it, credit, _) => [
      Change { what: "makeup {it.lesson}", at: it.at, step: 1 },
      Change { what: "credit {credit.lesson}", at: it.at, step: 1 },
    ]
    :refunded(it, _, credit) => [
      Change { what: "makeup {it.lesson}", at: it.at, step: -1 },
      Change { what: "credit {credit.name}", at: it.at, step: -1 },
    ]
    else => []
  }
}

test "however rows are delayed or rerun, each thing is taken and freed by turns, in time order" (
  evenings: [List<Row>; 4],
) {
  var ledger = Ledger.new(), successes = List<Entry>()
  for evening in [0, 1, 2, 3, 0, 2, 1, 3, 0] {
    successes.append(without_refusals(ledger.process(events_of(evenings[evening], true)).entries))
  }

  for entry in successes {
    expect entry.decision is :expired(_, _) or successes.count(other => other == entry) == 1
  }

  for _, history in successes.flat_map(changes).group_by(change => change.what) {
    expect history.map(change => change.at).is_sorted()
    for index, change in history {
      expect change.step == if index % 2 == 0 { 1 } else { -1 }
    }
  }
}

test "the order of the rows doesn't matter" (rows: List<Row>) {
  var forward = Ledger.new(), backward = Ledger.new()
  expect forward.process(rows.map(event_of)) == backward.process(rows.reversed().map(event_of))
}

test "running the same rows again changes nothing" (
  earlier: List<Row>,
  rows: List<Row>,
  is_crowded: Bool,
) {
  var ledger = Ledger.new()
  _ = ledger.process(events_of(earlier, is_crowded))
  _ = ledger.process(events_of(rows, is_crowded))
  before = ledger
  expect ledger.process(events_of(rows, is_crowded))
    == Outcome { repeats: rows.count(row => row is not :expire(_, _)) }
  expect ledger.accounts == before.accounts and ledger.decided == before.decided
}

test "an expire row that's run again writes off just what a late batch has since added" {
  var ledger = Ledger.new()
  first = [Row.cancel(:ann, :a, 0, 1440, 2), :expire(:ann, 3)].map(event_of)
  _ = ledger.process(first)
  _ = ledger.process(
    [Row.cancel(:ann, :b, 1, 1440, 2), :cancel(:ann, :c, 1, 1440, 3)].map(event_of)
  )
  expect ledger.process(first) == Outcome {
    entries: [
      Entry { student: "ann", decision: :expired(CreditName { lesson: "b", starts: 1441 }, 3) },
    ],
    repeats: 1,
  }
}

test "a cancellation pays for a booking of the same minute, but not for an earlier one" {
  var ledger = Ledger.new()
  rows: List<Row> = [
    :book(:ann, :b, 2, none),
    :cancel(:ann, :c, 2, 1440, 4),
    :book(:ann, :a, 1, none),
  ]
  [first, second, third] = ledger.process(rows.map(event_of)).entries else panic("three rows")
  expect first.decision is :not_spent(Booking { lesson: "a", .. }, :no_credit)
  expect second.decision is :granted(_)
  expect third.decision is :spent(Booking { lesson: "b", .. }, CreditName { lesson: "c", .. }, _)
}

test "an entry that contradicts the log leaves no trace" {
  var ledger = Ledger.new()
  _ = ledger.process([event_of(:book(:ann, :a, 1, none))])
  before = ledger
  missing = CreditName { lesson: "missing", starts: 1440 }
  entry = each(
    Entry { student: "ann", decision: :not_spent(Booking { lesson: "a", at: 1 }, :no_credit) },
    Entry {
      student: "ann",
      decision: :spent(Booking { lesson: "b", at: 1 }, missing, :earliest_expiry),
    },
    Entry { student: "bo", decision: :expired(missing, 1) },
  )

  expect not ledger.restore(entry)
  expect ledger.accounts == before.accounts and ledger.decided == before.decided
}
