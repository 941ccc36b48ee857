// What the batches report.

// A time, in whole minutes from an origin that the school chooses.
pub type Minute = Int where it >= 0, "must be 0 or more"

// A student's word, which arrived at `at`, that they'll miss a lesson. If that earns a credit, the
// credit lasts until `expires`.
pub data Cancellation { lesson: Text, at: Minute, starts: Minute, expires: Minute }

// Two teachers may give their lessons one name, so a lesson is known by its start as well.
pub data Lesson { name: Text, starts: Minute }

// A makeup lesson that was booked at `at`, or in a refund, called off then. Its start only tells it
// from others with its name.
pub data Booking { lesson: Text, at: Minute, starts: Minute? = none }

pub data Makeup { name: Text, starts: Minute? }

// The office's word, at `at`, that a lesson's credit is taken back.
pub data Revocation { lesson: Text, at: Minute, starts: Minute }

// The rows with a note are the office's corrections, and the note says why.
pub type Action =
  | cancel(Cancellation)
  | book(Booking)
  | expire(at: Minute)
  | award(Cancellation, note: Text)
  | refund(Booking, note: Text)
  | revoke(Revocation, note: Text)

// One row of a batch.
pub data Event { student: Text, action: Action }

pub fn Cancellation.id(self) -> Lesson { Lesson { name: @lesson, starts: @starts } }

pub fn Booking.id(self) -> Makeup { Makeup { name: @lesson, starts: @starts } }

pub fn Revocation.id(self) -> Lesson { Lesson { name: @lesson, starts: @starts } }

pub fn Action.at(self) -> Minute {
  match self {
    :cancel(cancellation) | :award(cancellation, _) => cancellation.at
    :book(booking) | :refund(booking, _) => booking.at
    :expire(at) => at
    :revoke(revocation, _) => revocation.at
  }
}

// Within a minute, refunds and revokes come first, so that it can move a makeup or replace a
// credit, and credits are granted before the bookings that they can pay for. The rest of the key
// breaks every tie, so it never matters which batch was named or read first.
pub fn Event.order(self) -> (Int, Int, Text, Text, Int, Int, Text) {
  match @action {
    :refund(it, note) => (it.at, 0, @student, it.lesson, it.starts else -1, 0, note)
    :revoke(it, note) => (it.at, 1, @student, it.lesson, it.starts, 0, note)
    :cancel(it) => (it.at, 2, @student, it.lesson, it.starts, it.expires, "")
    :award(it, note) => (it.at, 3, @student, it.lesson, it.starts, it.expires, note)
    :book(it) => (it.at, 4, @student, it.lesson, it.starts else -1, 0, "")
    :expire(at) => (at, 5, @student, "", 0, 0, "")
  }
}

pub fn in_time_order(events: [Event]) -> List<Event> {
  claim is_permutation(result, events)
  claim every i in 1..result.size { result[i - 1].action.at() <= result[i].action.at() }
  claim is_in_order(result)

  events.sorted_by(event => event.order())
}

pub spec fn is_in_order(rows: [Event]) -> Bool {
  every j in 0..rows.size {
    every i in 0..j { may_precede(rows[i], rows[j]) }
  }
}

// The order that README.md and NOTES.md give, which the code above doesn't use.
pub spec fn may_precede(first: Event, second: Event) -> Bool {
  (one, other) = (first.student, second.student)
  match (first.action, second.action) {
    (:cancel(a), :cancel(b)) =>
      (a.at, one, a.lesson, a.starts, a.expires) <= (b.at, other, b.lesson, b.starts, b.expires)
    (:award(a, x), :award(b, y)) => (a.at, one, a.lesson, a.starts, a.expires, x)
      <= (b.at, other, b.lesson, b.starts, b.expires, y)
    (:book(a), :book(b)) => if (a.at, one, a.lesson) == (b.at, other, b.lesson) {
      if a.starts is some(earlier) { b.starts is some(later) and earlier <= later }
    } else {
      (a.at, one, a.lesson) < (b.at, other, b.lesson)
    }
    (:refund(a, x), :refund(b, y)) => if a == b and one == other {
      x <= y
    } else if (a.at, one, a.lesson) == (b.at, other, b.lesson) {
      if a.starts is some(earlier) { b.starts is some(later) and earlier <= later }
    } else {
      (a.at, one, a.lesson) < (b.at, other, b.lesson)
    }
    (:revoke(a, x), :revoke(b, y)) =>
      (a.at, one, a.lesson, a.starts, x) <= (b.at, other, b.lesson, b.starts, y)
    (:expire(a), :expire(b)) => (a, one) <= (b, other)
    else => turn(first.action) < turn(second.action)
  }
}

// A row's minute, and where its kind comes within that.
spec fn turn(action: Action) -> (Int, Int) {
  match action {
    :refund(it, _) => (it.at, 1)
    :revoke(it, _) => (it.at, 2)
    :cancel(it) => (it.at, 3)
    :award(it, _) => (it.at, 4)
    :book(it) => (it.at, 5)
    :expire(at) => (at, 6)
  }
}
