// Lemmas for the claims on reruns.
part of reruns

spec fn identity_of(row: Event) -> Event {
  action: Action = match row.action {
    :award(it, note) => :award(Cancellation { ..it, at: 0 }, names.key_of(note))
    :refund(it, note) => :refund(Booking { ..it, at: 0 }, names.key_of(note))
    :revoke(it, note) => :revoke(Revocation { ..it, at: 0 }, names.key_of(note))
    else => row.action
  }

  Event { ..row, action }
}

proof fn one_more_entry(log: [Entry], index: Int) {
  require 0 <= index < log.size

  spec entry = log[index]
  claim every row: Event {
    rules.is_about(entry, row)
      == (rules.correction_in(entry) is some(it) and identity_of(it) == identity_of(row))
  }

  claim every row: Event {
    had = rules.place_of(log[..index], row)
    is_first = if had is some(place) {
      rules.refuses(log[place].decision) and rules.makes(entry, row)
    } else {
      rules.is_about(entry, row)
    }

    rules.place_of(log[..index + 1], row) == if is_first { index } else { had }
  }
}
