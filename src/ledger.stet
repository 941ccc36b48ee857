// The whole school's accounts.
import ./account { Account, Decision, Standing }
import ./events { Action, Event, Minute }

// One line of the log.
pub data Entry { student: Text, decision: Decision }

// What a run decided, and how many rows it skipped because they had been decided before.
pub data Outcome { entries: List<Entry> = [], repeats: Size = 0 }

pub type Ledger {
  accounts: Map<Text, Account> = Map(),

  // The cancellations and bookings that have a decision, so that a batch is safe to run again.
  decided: Set<Event> = Set(),
}

pub fn Ledger.new() -> Ledger { Ledger {} }

// Decides the rows of all of a run's batches together, in the order in which they happened.
pub fn Ledger.process(edit self, rows: [Event]) -> Outcome {
  var outcome = Outcome {}
  for event in events.in_time_order(rows) {
    if @decided.has(event) {
      outcome.repeats += 1
      continue
    }

    for decision in @decide(event) {
      outcome.entries.push(Entry { student: event.student, decision })
    }
  }

  outcome
}

fn Ledger.decide(edit self, event: Event) -> List<Decision> {
  claim every other: Text {
    other == event.student or @accounts.get(other) == (old @accounts).get(other)
  }

  match event.action {
    :cancel(cancellation) => {
      @decided.add(event)
      [@accounts.get_or_insert(event.student, Account.new()).cancel(cancellation)]
    }
    :book(booking) => {
      @decided.add(event)
      [@accounts.get_or_insert(event.student, Account.new()).book(booking)]
    }
    :expire(at) => if edit @accounts.get(event.student) is some(known) {
      known.expire(at)
    } else {
      []
    }
  }
}

// Takes over an entry from an earlier run. Returns false if it contradicts those before it.
pub fn Ledger.restore(edit self, entry: Entry) -> Bool {
  student = entry.student
  is_new = match entry.decision {
    :granted(it) | :not_granted(it, _) => @decided.add(Event { student, action: :cancel(it) })
    :spent(it, _) | :not_spent(it, _) => @decided.add(Event { student, action: :book(it) })
    :expired(_, _) => true
  }

  is_new and @accounts.get_or_insert(student, Account.new()).restore(entry.decision)
}

// Returns the standing of each student who is in the log, sorted by name.
pub fn Ledger.standings(self, now: Minute) -> List<(Text, Standing)> {
  @accounts.keys().sorted().map(student => (student, @accounts[student].standing(now)))
}
