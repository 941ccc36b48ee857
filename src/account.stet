// One student's credits, and the rules for earning and spending them.
import maps
import ./events { Booking, Cancellation, Lesson, Makeup, Minute, Revocation }
import ./rules { Holdings, is_usable, write_offs }

pub const notice_minutes = 1440

// A credit stays live until it's spent, written off or revoked, even once it's overdue. A booking
// that was made in time, but came in a late batch, can still spend one that's written off.
pub type CreditState = live | spent(at: Minute) | expired(at: Minute) | revoked

pub data Credit {
  granted_at: Minute,
  expires: Minute,
  state: CreditState = :live,

  // The minute of its latest refund. To a row that's dated before that, it's still spent.
  returned_at: Minute = 0,
}

// A lesson can earn another credit once its last is revoked. `since` is the minute of that revoke,
// or 0 for the lesson's first credit.
pub data CreditId { lesson: Lesson, since: Minute }

// How a makeup stands, once it has been paid for.
pub type Payment = paid(at: Minute, credit: Lesson) | refunded(at: Minute)

// Why a cancellation earned no credit.
pub type GrantRefusal = short_notice | already_credited

// `booked_in_time` says that the credit had been written off, and that the spend undoes that.
pub type SpendReason = earliest_expiry | booked_in_time

// Why a makeup wasn't paid for.
pub type SpendRefusal = no_credit | already_paid

// Why a credit wasn't taken back.
pub type RevokeRefusal = not_credited | credit_spent

// A credit is named after the cancelled lesson that earned it. An older log gives no start, since a
// name could only earn one credit then. That means the first credit with the name.
pub data CreditName { lesson: Text, starts: Minute? }

pub type Decision =
  | granted(Cancellation)
  | not_granted(Cancellation, GrantRefusal)
  | spent(Booking, credit: CreditName, SpendReason)
  | not_spent(Booking, SpendRefusal)
  | expired(credit: CreditName, at: Minute)
  | awarded(Cancellation, note: Text)
  | not_awarded(Cancellation, note: Text)
  | refunded(Booking, note: Text, credit: Lesson)
  | not_refunded(Booking, note: Text)
  | revoked(Revocation, note: Text)
  | not_revoked(Revocation, note: Text, RevokeRefusal)

pub fn Decision.is_refusal(self) -> Bool {
  self is :not_granted(_, _)
    | :not_spent(_, _)
    | :not_awarded(_, _)
    | :not_refunded(_, _)
    | :not_revoked(_, _, _)
}

pub data Standing { granted: Int, spent: Int, expired: Int, balance: Int }

pub type Account {
  // Every credit that was ever granted, in the order of granting.
  pub readonly credits: Map<CreditId, Credit> = Map(),
  pub readonly payments: Map<Makeup, Payment> = Map(),

  // The minute of each lesson's latest revoke.
  pub readonly revokes: Map<Lesson, Minute> = Map(),

  // How many of the credits are in each state.
  pub readonly spent: Size = 0,
  pub readonly written_off: Size = 0,
  pub readonly revoked: Size = 0,
  pub readonly balance: Size = 0,

  // For each name, the start of the first lesson that earned a credit, for older logs.
  first_starts: Map<Text, Minute> = Map(),
}
  claim every name: Text {
    @first_starts.get(name) == rules.first_start(@credits.entry_list(), name)
  }
  claim @balance == maps.sum(@credits, credit => if credit.state is :live { 1 } else { 0 })
  claim @spent == maps.count(@credits, credit => credit.state is :spent(_))
  claim @spent == maps.count(@payments, payment => payment is :paid(_, _))
  claim @written_off == maps.count(@credits, credit => credit.state is :expired(_))
  claim @revoked == maps.count(@credits, credit => credit.state is :revoked)
  claim @balance == @credits.size - @revoked - @spent - @written_off
  claim every _, credit in @credits {
    match credit.state {
      :live | :revoked => true
      :spent(at) => credit.granted_at <= at < credit.expires
      :expired(at) => at >= credit.expires
    }
  }
  // A lesson's credits are all revoked, except for any that it has earned since its latest revoke.
  claim every id, credit in @credits {
    latest = @revokes.get(id.lesson) else 0
    id.since <= credit.granted_at
      and if credit.state is :revoked { id.since < latest } else { id.since == latest }
  }
  // Each paid makeup has a spent credit of its own.
  claim every makeup, payment in @payments {
    if payment is :paid(at, lesson) {
      @credits.get(CreditId { lesson, since: @revokes.get(lesson) else 0 })?.state == :spent(at)
        and every other, its in @payments {
          if its is :paid(_, same) and same == lesson { other == makeup }
        }
    }
  }
  // No credit vanishes or has its expiry or age moved. One that's written off can only be spent or
  // revoked, one that's spent can only be returned, in a later minute, and a revoke is final.
  claim every method {
    every id, was in old @credits {
      @credits.get(id) is some(now)
        and (now.granted_at, now.expires) == (was.granted_at, was.expires)
        and (now == was or match was.state {
          :live => true
          :expired(_) => now.state is :spent(_) | :revoked
          :spent(at) => now.state is :live and at < now.returned_at
          :revoked => false
        })
    }
  }

pub fn Account.new() -> Account {
  claim result.holdings() == Holdings {}

  Account {}
}

pub spec fn Account.holdings(self) -> Holdings {
  Holdings {
    credits: @credits.entry_list(),
    payments: @payments.entry_list(),
    revokes: @revokes.entry_list(),
  }
}

fn Credit.is_spent(self, at: Minute) -> Bool { @state is :spent(_) or at < @returned_at }

// A batch can come in late, so a credit may have been granted after the time that's asked about.
fn Credit.can_pay(self, at: Minute) -> Bool {
  @state is :live | :expired(_) and max(@granted_at, @returned_at) <= at < @expires
}

fn Credit.spend_reason(self) -> SpendReason {
  if @state is :expired(_) { :booked_in_time } else { :earliest_expiry }
}

fn Credit.goes_before(self, other: Credit) -> Bool {
  (@expires, @granted_at) < (other.expires, other.granted_at)
}

fn Credit.is_overdue(self, at: Minute) -> Bool { @state is :live and @expires <= at }

fn Credit.can_write_off(self, at: Minute) -> Bool { @is_overdue(at) and not @is_spent(at) }

fn credit_from(lesson: Lesson) -> CreditName {
  CreditName { lesson: lesson.name, starts: lesson.starts }
}

fn Account.lesson_called(self, name: CreditName) -> Lesson? {
  Lesson { name: name.lesson, starts: try (name.starts else @first_starts.get(name.lesson)) }
}

// The id of the credit that the lesson holds, or else of the next that it earns.
fn Account.credit_id(self, lesson: Lesson) -> CreditId {
  CreditId { lesson, since: @revokes.get(lesson) else 0 }
}

// To a row that's dated before its revoke, a lesson is still credited.
fn Account.is_credited(self, cancellation: Cancellation) -> Bool {
  id = @credit_id(cancellation.id())
  @credits.has(id) or cancellation.at < id.since
}

pub fn Account.cancel(edit self, cancellation: Cancellation) -> Decision {
  claim [result] == (old self).holdings().decisions(:cancel(cancellation))
  claim @holdings() == (old self).holdings().after(result)
  claim result is :granted(_) or identical(self, old self)

  if @is_credited(cancellation) { return :not_granted(cancellation, :already_credited) }
  if cancellation.starts - cancellation.at < notice_minutes {
    return :not_granted(cancellation, :short_notice)
  }

  @grant(cancellation)
  :granted(cancellation)
}

// Grants a credit whatever the notice.
pub fn Account.award(edit self, cancellation: Cancellation, note: Text) -> Decision {
  claim [result] == (old self).holdings().decisions(:award(cancellation, note))
  claim @holdings() == (old self).holdings().after(result)
  claim result is :awarded(_, _) or identical(self, old self)

  if @is_credited(cancellation) { return :not_awarded(cancellation, note) }
  @grant(cancellation)
  :awarded(cancellation, note)
}

fn Account.grant(edit self, cancellation: Cancellation) {
  proved require not @is_credited(cancellation)

  id = @credit_id(cancellation.id())
  @credits[id] = Credit { granted_at: cancellation.at, expires: cancellation.expires }
  _ = @first_starts.get_or_insert(cancellation.lesson, cancellation.starts)
  @balance += 1
}

// A credit from the revoke's own minute comes after it, so a revoke that's run again can't take
// back the credit's replacement too.
fn Account.revoke_refusal(self, revocation: Revocation) -> RevokeRefusal? {
  credit = @credits.get(@credit_id(revocation.id())) else return :not_credited
  if credit.granted_at >= revocation.at { return :not_credited }
  if credit.is_spent(revocation.at) { :credit_spent } else { none }
}

// Takes back a lesson's credit, whether it's live or written off.
pub fn Account.revoke(edit self, revocation: Revocation, note: Text) -> Decision {
  claim [result] == (old self).holdings().decisions(:revoke(revocation, note))
  claim @holdings() == (old self).holdings().after(result)
  claim result is :revoked(_, _) or identical(self, old self)

  if @revoke_refusal(revocation) is some(reason) { return :not_revoked(revocation, note, reason) }
  @take_back(revocation)
  :revoked(revocation, note)
}

fn Account.take_back(edit self, revocation: Revocation) {
  proved require @revoke_refusal(revocation) is none

  id = @credit_id(revocation.id())
  edit credit = @credits[id]
  if credit.state is :live { @balance -= 1 } else { @written_off -= 1 }
  credit.state = :revoked
  @revokes[revocation.id()] = revocation.at
  @revoked += 1
}

// Of credits that tie on both times, this picks the one that was entered first.
fn Account.next_to_spend(self, at: Minute) -> CreditId? {
  claim if result is some(id) {
    is_first_to_spend(@credits, id, at)
  } else {
    every _, credit in @credits { not is_usable(credit, at) }
  }

  claim result == @holdings().next_to_spend(at)

  var best: (read CreditId, Credit)? = none
  for id, credit in @credits {
    invariant if best is some((name, chosen)) {
      every other in @credits.entry_list()[..map_index(@credits.entry_list(), name)] {
        not other.value.can_pay(at) or chosen.goes_before(other.value)
      }
    }

    invariant if best is some((name, _)) {
      map_index(@credits.entry_list(), name) < @credits.size - _rest.size()
    }

    invariant if best is some((name, chosen)) {
      @credits.get(name) == chosen and chosen.can_pay(at)
    }

    invariant every name, other in @credits {
      _rest.has(name)
        or not other.can_pay(at)
        or (best is some((_, chosen)) and not other.goes_before(chosen))
    }

    if not credit.can_pay(at) { continue }
    if best is some((_, rival)) and not credit.goes_before(rival) { continue }
    best = (id, credit)
  }

  (id, _) = try best
  id
}

// To a booking that's dated before its refund, a makeup is still paid.
fn Account.is_paid(self, booking: Booking) -> Bool {
  payment = @payments.get(booking.id()) else return false
  match payment {
    :paid(_, _) => true
    :refunded(at) => booking.at < at
  }
}

pub fn Account.book(edit self, booking: Booking) -> Decision {
  claim [result] == (old self).holdings().decisions(:book(booking))
  claim @holdings() == (old self).holdings().after(result)
  claim result is :spent(_, _, _) or identical(self, old self)

  if @is_paid(booking) { return :not_spent(booking, :already_paid) }
  id = @next_to_spend(booking.at) else return :not_spent(booking, :no_credit)
  reason = @credits[id].spend_reason()
  @spend(id, booking)
  :spent(booking, credit_from(id.lesson), reason)
}

fn Account.spend(edit self, id: CreditId, booking: Booking) {
  proved require @credits.get(id) is some(credit) and credit.can_pay(booking.at)
  proved require not @is_paid(booking)

  edit credit = @credits[id]
  if credit.state is :live { @balance -= 1 } else { @written_off -= 1 }
  credit.state = :spent(booking.at)
  @payments[booking.id()] = :paid(booking.at, id.lesson)
  @spent += 1
}

// Returns the lesson whose credit a refund would return. A booking from the refund's own minute
// comes after it, so a refund that's run again can't call that off too.
fn Account.refundable(self, refund: Booking) -> Lesson? {
  :paid(at, lesson) = try @payments.get(refund.id()) else return none
  if at < refund.at { lesson } else { none }
}

// Calls off a makeup, and returns the credit that paid for it.
pub fn Account.refund(edit self, refund: Booking, note: Text) -> Decision {
  claim [result] == (old self).holdings().decisions(:refund(refund, note))
  claim @holdings() == (old self).holdings().after(result)
  claim result is :refunded(_, _, _) or identical(self, old self)

  lesson = @refundable(refund) else return :not_refunded(refund, note)
  @give_back(lesson, refund)
  :refunded(refund, note, lesson)
}

fn Account.give_back(edit self, lesson: Lesson, refund: Booking) {
  proved require @refundable(refund) == lesson

  id = @credit_id(lesson)
  edit credit = @credits[id]
  credit.state = :live
  credit.returned_at = refund.at
  @payments[refund.id()] = :refunded(refund.at)
  @spent -= 1
  @balance += 1
}

// Writes off the credits that are overdue at that time.
pub fn Account.expire(edit self, at: Minute) -> List<Decision> {
  claim result == (old self).holdings().decisions(:expire(at))
  claim @holdings() == (old self).holdings().after_all(result)

  spec had = @credits.entry_list()
  var decisions = List<Decision>()
  for index in 0..@credits.size {
    invariant decisions == write_offs(had[..index], at)
    invariant (old self).holdings().after_all(decisions) == @holdings()
    invariant @credits.size == had.size and @credits.entry_list()[index..] == had[index..]

    if not @credits.value_at(index).can_write_off(at) { continue }
    id = @credits.key_at(index)
    decisions.push(:expired(credit_from(id.lesson), at))
    @write_off(id, at)
  }

  decisions
}

fn Account.write_off(edit self, id: CreditId, at: Minute) {
  proved require @credits.get(id) is some(credit) and credit.can_write_off(at)

  @credits[id].state = :expired(at)
  @written_off += 1
  @balance -= 1
}

// Takes over a decision from an earlier run without judging it again, since it stands even if the
// rules have changed. Returns false if it would break the account, as an edited log's might.
pub fn Account.restore(edit self, decision: Decision) -> Bool {
  // The methods that decide a row claim the same step, so restoring a decision does what making it
  // did, and never refuses one that they made.
  claim if (old self).holdings().after(decision) is some(next) {
    result and @holdings() == next
  } else {
    not result and identical(self, old self)
  }

  match decision {
    :granted(cancellation) | :awarded(cancellation, _) => {
      if @is_credited(cancellation) { return false }
      @grant(cancellation)
    }
    :spent(booking, name, reason) => {
      id = @credit_id(@lesson_called(name) else return false)
      credit = @credits.get(id) else return false
      if not credit.can_pay(booking.at) or @is_paid(booking) { return false }
      if reason != credit.spend_reason() { return false }
      @spend(id, booking)
    }
    :expired(name, at) => {
      id = @credit_id(@lesson_called(name) else return false)
      credit = @credits.get(id) else return false
      if not credit.can_write_off(at) { return false }
      @write_off(id, at)
    }
    :refunded(refund, _, lesson) => {
      if @refundable(refund) != lesson { return false }
      @give_back(lesson, refund)
    }
    :revoked(revocation, _) => {
      if @revoke_refusal(revocation) is not none { return false }
      @take_back(revocation)
    }
    :not_granted(_, _)
      | :not_spent(_, _)
      | :not_awarded(_, _)
      | :not_refunded(_, _)
      | :not_revoked(_, _, _) => {}
  }

  true
}

// An overdue credit counts as expired here, whether or not it has been written off.
pub fn Account.standing(self, now: Minute) -> Standing {
  claim result.granted == @credits.size - @revoked and result.spent == @spent
  claim result.balance
    == maps.sum(@credits, credit => if credit.state is :live and now < credit.expires {
      1
    } else {
      0
    })

  claim result.balance == result.granted - result.spent - result.expired
  claim result.balance >= 0

  overdue = Int(maps.count(@credits, credit => credit.is_overdue(now)))
  Standing {
    granted: @credits.size - @revoked,
    spent: @spent,
    expired: @written_off + overdue,
    balance: @balance - overdue,
  }
}

// The spending rule in SPEC.md's words, which the code above doesn't use.
spec fn is_first_to_spend(credits: Map<CreditId, Credit>, id: CreditId, at: Int) -> Bool {
  chosen = credits.get(id) else return false
  is_usable(chosen, at) and every _, other in credits {
    if is_usable(other, at) {
      chosen.expires < other.expires
        or (chosen.expires == other.expires and chosen.granted_at <= other.granted_at)
    }
  }
}
