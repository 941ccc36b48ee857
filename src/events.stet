// What the teachers' batches report.

// A time, in whole minutes from an origin that the school chooses.
pub type Minute = Int where it >= 0, "must be 0 or more"

// A student's word, which arrived at `at`, that they'll miss a lesson. If that earns a credit, the
// credit lasts until `expires`.
pub data Cancellation { lesson: Text, at: Minute, starts: Minute, expires: Minute }

// Two teachers may give their lessons one name, so a lesson is known by its start as well.
pub data Lesson { name: Text, starts: Minute }

// A makeup lesson that was booked at `at`. Its start only tells it from others with its name.
pub data Booking { lesson: Text, at: Minute, starts: Minute? = none }

pub data Makeup { name: Text, starts: Minute? }

pub type Action = cancel(Cancellation) | book(Booking) | expire(at: Minute)

// One row of a batch.
pub data Event { student: Text, action: Action }

pub fn Cancellation.id(self) -> Lesson { Lesson { name: @lesson, starts: @starts } }

pub fn Booking.id(self) -> Makeup { Makeup { name: @lesson, starts: @starts } }

pub fn Action.at(self) -> Minute {
  match self {
    :cancel(cancellation) => cancellation.at
    :book(booking) => booking.at
    :expire(at) => at
  }
}

// Within a minute, cancellations come first, so that their credits can pay for its bookings. The
// rest of the key breaks every tie, so it never matters which batch was named or read first.
fn Event.order(self) -> (Int, Int, Text, Text, Int, Int) {
  match @action {
    :cancel(it) => (it.at, 0, @student, it.lesson, it.starts, it.expires)
    :book(it) => (it.at, 1, @student, it.lesson, it.starts else -1, 0)
    :expire(at) => (at, 2, @student, "", 0, 0)
  }
}

pub fn in_time_order(events: [Event]) -> List<Event> {
  claim is_permutation(result, events)
  claim every i in 1..result.size { result[i - 1].action.at() <= result[i].action.at() }
  claim is_in_order(result)

  events.sorted_by(event => event.order())
}

pub spec fn is_in_order(rows: [Event]) -> Bool {
  every j in 0..rows.size {
    every i in 0..j { may_precede(rows[i], rows[j]) }
  }
}

// The order in NOTES.md's words, which the code above doesn't use.
pub spec fn may_precede(first: Event, second: Event) -> Bool {
  (one, other) = (first.student, second.student)
  match (first.action, second.action) {
    (:cancel(a), :cancel(b)) =>
      (a.at, one, a.lesson, a.starts, a.expires) <= (b.at, other, b.lesson, b.starts, b.expires)
    (:book(a), :book(b)) => if (a.at, one, a.lesson) == (b.at, other, b.lesson) {
      if a.starts is some(earlier) { b.starts is some(later) and earlier <= later }
    } else {
      (a.at, one, a.lesson) < (b.at, other, b.lesson)
    }
    (:expire(a), :expire(b)) => (a, one) <= (b, other)
    (:cancel(a), :book(b)) => a.at <= b.at
    (:cancel(a), :expire(b)) => a.at <= b
    (:book(a), :expire(b)) => a.at <= b
    (:book(a), :cancel(b)) => a.at < b.at
    (:expire(a), :cancel(b)) => a < b.at
    (:expire(a), :book(b)) => a < b.at
  }
}
