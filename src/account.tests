fn cancelled(lesson: Str, at: Minute, expires: Minute) -> Cancellation {
  Cancellation { lesson, at, starts: at + 1440, expires }
}

fn account_with(cancellations: [Cancellation]) -> Account {
  var account = Account.new()
  for cancellation in cancellations { expect account.cancel(cancellation) is :granted(_) }
  account
}

// The credit from `cancelled(lesson, at, _)`.
fn earned(lesson: Str, at: Minute) -> CreditName { CreditName { lesson, starts: at + 1440 } }

// Returns the name of the lesson whose credit paid for the makeup.
fn Account.pay(edit self, lesson: Str, at: Minute) -> Text? {
  if @book(Booking { lesson, at }) is :spent(_, credit, _) { credit.lesson } else { none }
}

test "1440 minutes are enough notice, and 1439 aren't" {
  var account = Account.new()
  late = Cancellation { lesson: "a", at: 561, starts: 2000, expires: 9000 }
  expect account.cancel(late) == :not_granted(late, :short_notice)
  expect account.cancel(Cancellation { ..late, at: 5000 }) is :not_granted(_, :short_notice)
  expect account.balance == 0
  expect account.cancel(Cancellation { ..late, at: 560 }) is :granted(_)
  expect account.balance == 1
}

test "a lesson earns one credit, even after that's spent" {
  first = Cancellation { lesson: "a", at: 0, starts: 2000, expires: 100 }
  var account = account_with([first])
  expect account.cancel(Cancellation { ..first, at: 1, expires: 200 })
    is :not_granted(_, :already_credited)
  expect account.pay("m", 2) == "a"
  expect account.cancel(Cancellation { ..first, at: 3, expires: 200 })
    is :not_granted(_, :already_credited)
}

test "a credit that's named without a start is the first with that name" {
  var account = account_with([cancelled("a", 1, 200), cancelled("a", 0, 100)])
  expect account.restore(:expired(CreditName { lesson: "a", starts: none }, 200))
  expect account.expire(200) == [:expired(earned("a", 0), 200)]
}

test "the earliest expiry is spent first, then the older credit, then the one entered first" {
  var account = account_with([
    cancelled("last", 0, 200),
    cancelled("z", 2, 100),
    cancelled("y", 2, 100),
    cancelled("older", 1, 100),
  ])

  for credit in ["older", "z", "y", "last"] { expect account.pay("for {credit}", 50) == credit }
  expect account.book(Booking { lesson: "m", at: 50 }) is :not_spent(_, :no_credit)
  expect account.balance == 0
}

test "a credit pays from the minute of its grant until the minute before its expiry" {
  at = each(9, 10, 99, 100, Int.max_value())
  var account = account_with([cancelled("a", 10, 100)])
  expect (account.pay("m", at) == "a") == (at is 10 | 99)
}

test "a makeup is paid for once" {
  var account = account_with([cancelled("a", 0, 100), cancelled("b", 0, 100)])
  expect account.pay("m", 1) == "a"
  expect account.book(Booking { lesson: "m", at: 2 }) is :not_spent(_, :already_paid)
  expect account.balance == 1
}

test "a credit is written off once, at its expiry and not before, unless it was spent" {
  var account =
    account_with([cancelled("a", 0, 50), cancelled("b", 0, 100), cancelled("c", 0, 101)])
  expect account.pay("m", 1) == "a"
  expect account.expire(99) == []
  expect account.expire(100) == [:expired(earned("b", 0), 100)]
  expect account.expire(100) == []
  expect account.standing(100) == Standing { granted: 3, spent: 1, expired: 1, balance: 1 }
}

test "write-offs name each overdue credit, in the order of granting" {
  var account =
    account_with([cancelled("z", 0, 100), cancelled("good", 0, 101), cancelled("a", 0, 50)])
  expect account.expire(100) == [:expired(earned("z", 0), 100), :expired(earned("a", 0), 100)]
}

test "an overdue credit leaves the balance without being written off" {
  account = account_with([cancelled("a", 0, 100)])
  expect account.standing(99) == Standing { granted: 1, spent: 0, expired: 0, balance: 1 }
  expect account.standing(100) == Standing { granted: 1, spent: 0, expired: 1, balance: 0 }
}

test "a booking from a late batch can spend an overdue credit, even one that's written off" {
  var account = account_with([cancelled("a", 0, 100), cancelled("b", 0, 200)])
  _ = account.expire(150)
  expect account.pay("too late", 300) is none
  expect account.pay("in time", 90) == "a"
  expect account.pay("also in time", 90) == "b"
  expect account.pay("one too many", 90) is none
  expect account.expire(300) == []
  expect account.standing(300) == Standing { granted: 2, spent: 2, expired: 0, balance: 0 }
}

test "a decision that can't follow isn't restored, and changes nothing" {
  var account = account_with([cancelled("used", 10, 100), cancelled("live", 10, 100)])
  expect account.pay("paid", 20) == "used"
  decision: Decision = each(
    :granted(cancelled("used", 10, 200)),
    :spent(Booking { lesson: "m", at: 30 }, earned("missing", 10), :earliest_expiry),
    :spent(Booking { lesson: "m", at: 30 }, earned("used", 10), :earliest_expiry),
    :spent(Booking { lesson: "m", at: 9 }, earned("live", 10), :earliest_expiry),
    :spent(Booking { lesson: "m", at: 100 }, earned("live", 10), :earliest_expiry),
    :spent(Booking { lesson: "paid", at: 30 }, earned("live", 10), :earliest_expiry),
    :spent(Booking { lesson: "m", at: 30 }, earned("live", 10), :booked_in_time),
    :expired(CreditName { lesson: "missing", starts: none }, 100),
    :expired(earned("live", 11), 100),
    :expired(earned("missing", 10), 100),
    :expired(earned("used", 10), 100),
    :expired(earned("live", 10), 99),
  )

  before = account
  expect not account.restore(decision)
  expect account == before
}

test "an award ignores the notice, and its lesson still earns just one credit" {
  var account = Account.new()
  late = Cancellation { lesson: "a", at: 5000, starts: 2000, expires: 9000 }
  expect account.award(late, "ill") == :awarded(late, "ill")
  expect account.award(late, "again") == :not_awarded(late, "again")
  expect account.cancel(Cancellation { ..late, at: 0 }) is :not_granted(_, :already_credited)
  expect account.pay("too early", 4999) is none
  expect account.pay("m", 5000) == "a"
}

fn Account.call_off(edit self, lesson: Str, at: Minute) -> Text? {
  if @refund(Booking { lesson, at }, "ill") is :refunded(_, _, credit) { credit.name } else { none }
}

test "a refund needs a booking from an earlier minute, and counts once" {
  var account = account_with([cancelled("a", 0, 100)])
  expect account.call_off("m", 5) is none
  expect account.pay("m", 10) == "a"
  expect account.call_off("m", each(9, 10)) is none
  expect account.call_off("m", 11) == "a"
  expect account.call_off("m", 12) is none
  expect account.pay("m", 11) == "a"
  expect account.call_off("m", 11) is none
}

test "a returned credit keeps its expiry, its age and its place" {
  var account =
    account_with([cancelled("z", 1, 100), cancelled("y", 1, 100), cancelled("newer", 2, 100)])
  expect account.pay("m", 10) == "z"
  expect account.call_off("m", 20) == "z"
  expect account.pay("too late", 100) is none
  expect account.pay("n", 20) == "z"
}

test "to a row dated before a refund, the makeup is still paid and its credit still spent" {
  var account = account_with([cancelled("a", 0, 100)])
  expect account.pay("m", 10) == "a"
  expect account.call_off("m", 50) == "a"
  expect account.book(Booking { lesson: "m", at: 49 }) is :not_spent(_, :already_paid)
  expect account.book(Booking { lesson: "n", at: 49 }) is :not_spent(_, :no_credit)
  expect account.pay("n", 50) == "a"
  expect account.call_off("n", 200) == "a"
  expect account.standing(200) == Standing { granted: 1, spent: 0, expired: 1, balance: 0 }
  expect account.expire(199) == []
  expect account.expire(200) == [:expired(earned("a", 0), 200)]
}

test "a write-off that a booking undid stays undone after a refund" {
  var account = account_with([cancelled("a", 0, 100)])
  expect account.expire(100).size == 1
  expect account.pay("m", 10) == "a"
  expect account.call_off("m", 50) == "a"
  expect account.expire(100) == [:expired(earned("a", 0), 100)]
}

// Revokes the credit from `cancelled(lesson, 10, _)`, and returns any reason for refusing.
fn Account.try_revoke(edit self, lesson: Str, at: Minute) -> RevokeRefusal? {
  decision = @revoke(Revocation { lesson, at, starts: 1450 }, "mistake")
  if decision is :not_revoked(_, _, reason) { reason } else { none }
}

test "a revoke needs a credit from an earlier minute that isn't spent at its time" {
  var account = account_with([cancelled("a", 10, 100)])
  expect account.try_revoke("b", 20) == :not_credited
  expect account.pay("m", 10) == "a"
  expect account.try_revoke("a", each(9, 10)) == :not_credited
  expect account.try_revoke("a", 11) == :credit_spent
  expect account.call_off("m", 50) == "a"
  expect account.try_revoke("a", 49) == :credit_spent
  expect account.try_revoke("a", 50) is none
  expect account.try_revoke("a", each(49, 51)) == :not_credited
}

test "a revoked credit is never spent, written off or counted, even by a late row" {
  var account = account_with([cancelled("a", 10, 100)])
  _ = account.expire(each(99, 100))
  expect account.try_revoke("a", 200) is none
  expect account.pay("m", 20) is none
  expect account.expire(each(100, 300)) == []
  expect account.standing(300) == Standing { granted: 0, spent: 0, expired: 0, balance: 0 }
}

test "a revoked lesson can earn a credit from that minute on, which goes after the others" {
  first = cancelled("a", 10, 900)
  var account = account_with([first, cancelled("b", 20, 100)])
  expect account.try_revoke("a", 20) is none
  expect account.award(Cancellation { ..first, at: 19 }, "ill") is :not_awarded(_, _)
  expect account.cancel(first) is :not_granted(_, :already_credited)
  expect account.award(Cancellation { ..first, at: 20, expires: 100 }, "ill") is :awarded(_, _)
  expect account.try_revoke("a", 20) == :not_credited
  expect account.expire(100) == [:expired(earned("b", 20), 100), :expired(earned("a", 10), 100)]
  expect account.pay("m", 30) == "b"
  expect account.pay("n", 30) == "a"
}
