// The ledger's rules, for claims to use. The program never runs them, and they call none of its
// code, so that one slip can't change both. The exception is the key by which notes look alike.
import ./account { Credit, CreditId, CreditName, Decision, Payment, SpendReason }
import ./events { Action, Booking, Cancellation, Event, Lesson, Makeup, Minute, Revocation }
import ./ledger { Entry }
import ./names { key_of }

// What a student has. The credits are in the order of granting, which settles the last tie.
pub spec data Holdings {
  credits: [MapEntry<CreditId, Credit>] = [],
  payments: [MapEntry<Makeup, Payment>] = [],
  revokes: [MapEntry<Lesson, Minute>] = [],
}

pub spec fn lesson_of(cancellation: Cancellation) -> Lesson {
  Lesson { name: cancellation.lesson, starts: cancellation.starts }
}

pub spec fn lesson_in(revocation: Revocation) -> Lesson {
  Lesson { name: revocation.lesson, starts: revocation.starts }
}

pub spec fn makeup_of(booking: Booking) -> Makeup {
  Makeup { name: booking.lesson, starts: booking.starts }
}

// A new line of the log always gives the start of a credit's lesson.
spec fn name_of(lesson: Lesson) -> CreditName {
  CreditName { lesson: lesson.name, starts: lesson.starts }
}

pub spec fn Holdings.lesson_called(self, name: CreditName) -> Lesson? {
  Lesson { name: name.lesson, starts: try (name.starts else first_start(@credits, name.lesson)) }
}

pub spec fn first_start(credits: [MapEntry<CreditId, Credit>], name: Text) -> Minute? {
  index = try credits.find_where(it => it.key.lesson.name == name)
  credits[index].key.lesson.starts
}

// The minute of the lesson's latest revoke, or 0 if it has had none.
pub spec fn Holdings.revoked_at(self, lesson: Lesson) -> Minute { map_get(@revokes, lesson) else 0 }

pub spec fn Holdings.id_for(self, lesson: Lesson) -> CreditId {
  CreditId { lesson, since: @revoked_at(lesson) }
}

// The credit that the lesson holds.
pub spec fn Holdings.credit_of(self, lesson: Lesson) -> Credit? {
  map_get(@credits, @id_for(lesson))
}

// Whether the row finds its lesson credited, as it does if it's dated before a revoke.
pub spec fn Holdings.is_credited(self, row: Cancellation) -> Bool {
  @credit_of(lesson_of(row)) is not none or @revoked_at(lesson_of(row)) > row.at
}

spec fn Holdings.with_credit(self, lesson: Lesson, credit: Credit) -> Holdings {
  Holdings { ..self, credits: map_with_entry(@credits, @id_for(lesson), credit) }
}

spec fn Holdings.with_payment(self, makeup: Makeup, payment: Payment) -> Holdings {
  Holdings { ..self, payments: map_with_entry(@payments, makeup, payment) }
}

// Whether the booking finds its makeup paid, as it does if it's dated before a refund.
pub spec fn Holdings.is_paid(self, booking: Booking) -> Bool {
  payment = map_get(@payments, makeup_of(booking))
  payment is some(:paid(_, _)) or (payment is some(:refunded(at)) and at > booking.at)
}

// Returns none if the decision can't follow, as when it spends a credit that's gone.
pub spec fn Holdings.after(self, decision: Decision) -> Holdings? {
  match decision {
    :granted(it) | :awarded(it, _) => {
      if @is_credited(it) { return none }
      @with_credit(lesson_of(it), Credit { granted_at: it.at, expires: it.expires })
    }
    :spent(it, name, reason) => {
      lesson = try @lesson_called(name)
      credit = try @credit_of(lesson)
      if not is_usable(credit, it.at) or @is_paid(it) { return none }
      if reason != @reason_to_spend(lesson) { return none }
      paid = @with_payment(makeup_of(it), :paid(it.at, lesson))
      paid.with_credit(lesson, Credit { ..credit, state: :spent(it.at) })
    }
    :expired(name, at) => {
      lesson = try @lesson_called(name)
      credit = try @credit_of(lesson)
      if not lapses(credit, at) { return none }
      @with_credit(lesson, Credit { ..credit, state: :expired(at) })
    }
    :refunded(it, _, lesson) => {
      credit = try @credit_of(lesson)
      :spent(at) = credit.state else return none
      if map_get(@payments, makeup_of(it)) != :paid(at, lesson) or at >= it.at { return none }
      unpaid = @with_payment(makeup_of(it), :refunded(it.at))
      unpaid.with_credit(lesson, Credit { ..credit, state: :live, returned_at: it.at })
    }
    :revoked(it, _) => {
      credit = try @credit_of(lesson_in(it))
      if credit.granted_at >= it.at or not is_unspent(credit, it.at) { return none }
      taken = @with_credit(lesson_in(it), Credit { ..credit, state: :revoked })
      Holdings { ..taken, revokes: map_with_entry(@revokes, lesson_in(it), it.at) }
    }
    :not_granted(_, _)
      | :not_spent(_, _)
      | :not_awarded(_, _)
      | :not_refunded(_, _)
      | :not_revoked(_, _, _) => self
  }
}

pub spec fn Holdings.after_all(self, decisions: [Decision]) -> Holdings? {
  last = decisions.last() else return self
  before = try @after_all(decisions[..decisions.size - 1])
  before.after(last)
}

// What a new row comes to.
pub spec fn Holdings.decisions(self, action: Action) -> [Decision] {
  match action {
    :cancel(it) => if @is_credited(it) {
      [:not_granted(it, :already_credited)]
    } else if it.at + 1440 <= it.starts {
      [:granted(it)]
    } else {
      [:not_granted(it, :short_notice)]
    }
    :book(it) => if @is_paid(it) {
      [:not_spent(it, :already_paid)]
    } else if @next_to_spend(it.at) is some(id) {
      [:spent(it, name_of(id.lesson), @reason_to_spend(id.lesson))]
    } else {
      [:not_spent(it, :no_credit)]
    }
    :expire(at) => write_offs(@credits, at)
    :award(it, note) => if @is_credited(it) {
      [:not_awarded(it, note)]
    } else {
      [:awarded(it, note)]
    }
    :refund(it, note) => if map_get(@payments, makeup_of(it)) is some(:paid(at, lesson))
        and at < it.at {
      [:refunded(it, note, lesson)]
    } else {
      [:not_refunded(it, note)]
    }
    :revoke(it, note) => if @credit_of(lesson_in(it)) is some(credit)
        and credit.granted_at < it.at {
      if is_unspent(credit, it.at) {
        [:revoked(it, note)]
      } else {
        [:not_revoked(it, note, :credit_spent)]
      }
    } else {
      [:not_revoked(it, note, :not_credited)]
    }
  }
}

spec fn Holdings.reason_to_spend(self, lesson: Lesson) -> SpendReason {
  if @credit_of(lesson)?.state is some(:live) { :earliest_expiry } else { :booked_in_time }
}

// The first usable credit that no other beats, by an earlier expiry or else by being older.
pub spec fn Holdings.next_to_spend(self, at: Minute) -> CreditId? {
  index =
    try @credits.find_where(it => is_usable(it.value, at) and is_unbeaten(it.value, @credits, at))
  @credits[index].key
}

pub spec fn is_unbeaten(credit: Credit, credits: [MapEntry<CreditId, Credit>], at: Minute) -> Bool {
  every other in credits {
    if is_usable(other.value, at) {
      credit.expires < other.value.expires
        or (credit.expires == other.value.expires and credit.granted_at <= other.value.granted_at)
    }
  }
}

// A decision for each credit that's overdue, in the order of granting.
pub spec fn write_offs(credits: [MapEntry<CreditId, Credit>], at: Minute) -> [Decision] {
  credits.filter(it => lapses(it.value, at)).map(it => Decision.expired(name_of(it.key.lesson), at))
}

// Whether an `expire` row writes the credit off.
pub spec fn lapses(credit: Credit, at: Int) -> Bool {
  credit.state is :live and at >= credit.expires and at >= credit.returned_at
}

// To a row that's dated before its refund, a credit is still spent.
pub spec fn is_unspent(credit: Credit, at: Int) -> Bool {
  credit.state is :live | :expired(_) and credit.returned_at <= at
}

pub spec fn is_usable(credit: Credit, at: Int) -> Bool {
  is_unspent(credit, at) and credit.granted_at <= at and not (at >= credit.expires)
}

// What the log leaves a student with, or none if it contradicts itself about them.
pub spec fn holdings_in(log: [Entry], student: Text) -> Holdings? {
  last = log.last() else return Holdings {}
  before = try holdings_in(log[..log.size - 1], student)
  if last.student == student { before.after(last.decision) } else { before }
}

// Whether the entry is a decision on that cancellation, booking or correction.
pub spec fn decides(entry: Entry, row: Event) -> Bool {
  entry.student == row.student and match entry.decision {
    :granted(it) | :not_granted(it, _) => row.action == :cancel(it)
    :spent(it, _, _) | :not_spent(it, _) => row.action == :book(it)
    :expired(_, _) => false
    :awarded(it, note) | :not_awarded(it, note) => row.action == :award(it, note)
    :refunded(it, note, _) | :not_refunded(it, note) => row.action == :refund(it, note)
    :revoked(it, note) | :not_revoked(it, note, _) => row.action == :revoke(it, note)
  }
}

// The same, or a write-off that the row asked for.
pub spec fn answers(entry: Entry, row: Event) -> Bool {
  if entry.decision is :expired(_, at) {
    entry.student == row.student and row.action == :expire(at)
  } else {
    decides(entry, row)
  }
}

pub spec fn is_decided(log: [Entry], row: Event) -> Bool {
  any entry in log { decides(entry, row) }
}

// The correction that the entry is a decision on.
pub spec fn correction_in(entry: Entry) -> Event? {
  action: Action = match entry.decision {
    :awarded(it, note) | :not_awarded(it, note) => :award(it, note)
    :refunded(it, note, _) | :not_refunded(it, note) => :refund(it, note)
    :revoked(it, note) | :not_revoked(it, note, _) => :revoke(it, note)
    else => return none
  }

  Event { student: entry.student, action }
}

// Whether the entry is a decision on that correction, at whatever minute.
pub spec fn is_about(entry: Entry, row: Event) -> Bool {
  logged = correction_in(entry) else return false
  logged.student == row.student and match (logged.action, row.action) {
    (:award(a, x), :award(b, y)) =>
      (a.lesson, a.starts, a.expires, key_of(x)) == (b.lesson, b.starts, b.expires, key_of(y))
    (:refund(a, x), :refund(b, y)) =>
      (a.lesson, a.starts, key_of(x)) == (b.lesson, b.starts, key_of(y))
    (:revoke(a, x), :revoke(b, y)) =>
      (a.lesson, a.starts, key_of(x)) == (b.lesson, b.starts, key_of(y))
    else => false
  }
}

pub spec fn makes(entry: Entry, row: Event) -> Bool {
  is_about(entry, row) and not refuses(entry.decision)
}

// Where the log has the correction's first success, or else its first refusal.
pub spec fn place_of(log: [Entry], row: Event) -> Int? {
  log.find_where(it => makes(it, row)) else log.find_where(it => is_about(it, row))
}

// The correction with the minute and note that it has there.
pub spec fn as_logged(log: [Entry], row: Event) -> Event? {
  correction_in(log[try place_of(log, row)])
}

pub spec fn refuses(decision: Decision) -> Bool {
  decision is :not_granted(_, _)
    | :not_spent(_, _)
    | :not_awarded(_, _)
    | :not_refunded(_, _)
    | :not_revoked(_, _, _)
}

// Whether the entry may be the log's next.
pub spec fn can_follow(log: [Entry], entry: Entry) -> Bool {
  holdings_in(log + [entry], entry.student) is not none and every row: Event {
    not (refuses(entry.decision) and decides(entry, row) and is_decided(log, row))
  }
}

// The entries that one row adds to the log. One that was run before only adds a success.
pub spec fn entries_for(log: [Entry], row: Event) -> [Entry] {
  holdings = holdings_in(log, row.student) else return []
  decisions = holdings.decisions(row.action)
  if is_decided(log, row) and refuses(decisions[0]) { return [] }
  entries_of(row.student, decisions)
}

// Whether running the row would add nothing to the log.
pub spec fn is_settled(log: [Entry], row: Event) -> Bool { entries_for(log, row).is_empty() }

pub spec fn entries_of(student: Text, decisions: [Decision]) -> [Entry] {
  decisions.map(decision => Entry { student, decision })
}

// The log once the rows have been decided, one after another.
pub spec fn log_after(log: [Entry], rows: [Event]) -> [Entry] {
  last = rows.last() else return log
  before = log_after(log, rows[..rows.size - 1])
  before + entries_for(before, last)
}

// True of every row that a batch may have.
pub spec fn expires_later(row: Event) -> Bool {
  if row.action is :cancel(it) | :award(it, _) { it.at < it.expires }
}

// A student's decisions leave everyone else's holdings alone.
pub proof fn appending(log: [Entry], student: Text, decisions: [Decision]) {
  claim every other: Text {
    holdings_in(log + entries_of(student, decisions), other)
      == if other != student {
        holdings_in(log, other)
      } else if holdings_in(log, student) is some(had) {
        had.after_all(decisions)
      } else {
        none
      }
  }
}

pub proof fn prefix_is_sound(log: [Entry], size: Int, student: Text) {
  require 0 <= size <= log.size, holdings_in(log, student) is not none
  claim holdings_in(log[..size], student) is not none

  if size < log.size { prefix_is_sound(log[..log.size - 1], size, student) }
}
