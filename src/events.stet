// What the teachers' batches report.

// A time, in whole minutes from an origin that the school chooses.
pub type Minute = Int where it >= 0, "must be 0 or more"

// A student's word, which arrived at `at`, that they'll miss a lesson. If that earns a credit, the
// credit lasts until `expires`.
pub data Cancellation { lesson: Text, at: Minute, starts: Minute, expires: Minute }

// A makeup lesson that was booked at `at`.
pub data Booking { lesson: Text, at: Minute }
