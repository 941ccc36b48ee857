// The whole school's accounts.
import ./account { Account, Decision, Standing }
import ./events { Action, Event, Minute }
import ./rules {
  Holdings, answers, can_follow, decides, entries_for, entries_of, holdings_in, is_decided,
  is_settled, log_after, refuses,
}

// One line of the log.
pub data Entry { student: Text, decision: Decision }

// The row that was decided. A write-off has none, since its `expire` row is never a repeat.
pub fn Entry.row(self) -> Event? {
  action: Action = match @decision {
    :granted(it) | :not_granted(it, _) => :cancel(it)
    :spent(it, _, _) | :not_spent(it, _) => :book(it)
    :expired(_, _) => return none
    :awarded(it, note) | :not_awarded(it, note) => :award(it, note)
    :refunded(it, note, _) | :not_refunded(it, note) => :refund(it, note)
    :revoked(it, note) | :not_revoked(it, note, _) => :revoke(it, note)
  }

  Event { student: @student, action }
}

// What a run decided, and how many rows it skipped because their earlier decisions stand.
pub data Outcome { entries: List<Entry> = [], repeats: Size = 0 }

pub type Ledger {
  pub readonly accounts: Map<Text, Account> = Map(),

  // The rows that have a decision, after which no refusal is logged. `expire` rows aren't kept.
  pub readonly decided: Set<Event> = Set(),

  // Every entry so far, whether it was decided here or restored.
  pub readonly log: ProofOnly<List<Entry>> = proof_only([]),
}
  // The ledger depends on nothing but its log, so a restored one is the one that wrote the log.
  claim every student: Text {
    holdings_in(@log, student)
      == if @accounts.get(student) is some(known) { known.holdings() } else { Holdings {} }
  }
  claim every student: Text {
    @accounts.has(student) == any entry in @log { entry.student == student }
  }
  claim every row: Event { @decided.has(row) == is_decided(@log, row) }
  // Only a row's first decision can be a refusal.
  claim every row: Event {
    every index, entry in @log {
      if decides(entry, row) and refuses(entry.decision) { not is_decided(@log[..index], row) }
    }
  }

pub fn Ledger.new() -> Ledger {
  claim result.log.is_empty()

  Ledger {}
}

// Decides the rows of all of a run's batches together, in the order in which they happened.
pub fn Ledger.process(edit self, rows: [Event]) -> Outcome {
  claim @log == old @log + result.entries
  claim @log == log_after(old @log, events.in_time_order(rows))

  // Only an `expire` row can go unanswered, and no decision is made that nobody asked for.
  claim every row in rows { row.action is :expire(_) or is_decided(@log, row) }

  claim every entry in result.entries {
    any row in rows { answers(entry, row) }
  }

  // Rows that were decided before change nothing, unless one now succeeds.
  spec all_stand = every row in rows { is_decided(old @log, row) and is_settled(old @log, row) }
  claim if all_stand {
    result == Outcome { repeats: rows.size } and identical(self, old self)
  }

  var outcome = Outcome {}

  // A run's rows were sorted to choose their spellings, but they may be out of order by now. A
  // rerun has gone back to its logged minute, and a new spelling can break a tie the other way.
  sorted = events.in_time_order(rows)
  for index, event in sorted {
    // So far, the log is what the rules give for the rows before this one.
    invariant @log == log_after(old @log, sorted[..index])
    invariant every row in sorted[..index] { row.action is :expire(_) or is_decided(@log, row) }

    invariant if all_stand {
      outcome == Outcome { repeats: index } and identical(self, old self)
    }

    spec before = outcome.entries
    decisions = @decide(event)
    if decisions.is_empty() and event.action is not :expire(_) { outcome.repeats += 1 }
    for done, decision in decisions {
      invariant outcome.entries == before + entries_of(event.student, decisions[..done])

      outcome.entries.push(Entry { student: event.student, decision })
    }
  }

  outcome
}

// Returns the decisions to log. A row that was decided before is judged again, and only a success
// is logged. One that has already succeeded is refused by its account, so it can't count twice.
fn Ledger.decide(edit self, event: Event) -> List<Decision> {
  claim entries_of(event.student, result) == entries_for(old @log, event)
  claim @log == old @log + entries_of(event.student, result)
  claim event.action is :expire(_) or is_decided(@log, event)
  claim every entry in entries_of(event.student, result) { answers(entry, event) }
  claim if result.is_empty() and event.action is not :expire(_) { identical(self, old self) }
  claim every other: Text {
    other == event.student or @accounts.get(other) == (old @accounts).get(other)
  }

  decisions: List<Decision> = match event.action {
    :cancel(it) => [open(edit @accounts, event.student).cancel(it)]
    :book(it) => [open(edit @accounts, event.student).book(it)]
    :award(it, note) => [open(edit @accounts, event.student).award(it, note)]
    :refund(it, note) => [open(edit @accounts, event.student).refund(it, note)]
    :revoke(it, note) => [open(edit @accounts, event.student).revoke(it, note)]
    :expire(at) => if edit @accounts.get(event.student) is some(known) {
      known.expire(at)
    } else {
      []
    }
  }

  if decisions.any(decision => decision.is_refusal()) and @decided.has(event) { return [] }
  if event.action is not :expire(_) { @decided.add(event) }

  proof rules.appending(@log, event.student, decisions)
  @log = proof_only(@log + entries_of(event.student, decisions))
  decisions
}

fn open(edit accounts: Map<Text, Account>, student: Text) -> edit Account {
  accounts.get_or_insert(student, Account.new())
}

// Takes over an entry from an earlier run. Returns false if it contradicts those before it.
pub fn Ledger.restore(edit self, entry: Entry) -> Bool {
  claim result == can_follow(old @log, entry)
  claim @log == if result { old @log + [entry] } else { old @log }

  student = entry.student
  row = entry.row()
  if row is some(event) and entry.decision.is_refusal() and @decided.has(event) { return false }
  if edit @accounts.get(student) is some(known) {
    if not known.restore(entry.decision) { return false }
  } else {
    var opened = Account.new()
    if not opened.restore(entry.decision) { return false }
    @accounts[student] = opened
  }

  if row is some(event) { @decided.add(event) }
  @log = proof_only(@log + [entry])
  true
}

// Returns the standing of each student who is in the log, sorted by name.
pub fn Ledger.standings(self, now: Minute) -> List<(Text, Standing)> {
  claim every entry in @log {
    any (student, _) in result { student == entry.student }
  }

  claim every i in 1..result.size { result[i - 1].0 < result[i].0 }
  claim every (student, standing) in result {
    @accounts.get(student) is some(known) and standing == known.standing(now)
  }

  students = @accounts.keys().sorted()
  prove every entry in @log { @accounts.has(entry.student) }
  prove every entry in @log { students.has(entry.student) }
  standings = students.map(student => (student, @accounts[student].standing(now)))
  standings
}

// Every entry in a ledger's log could follow the ones before it.
pub proof fn each_entry_followed(writer: Ledger, index: Int) {
  claim if 0 <= index < writer.log.size { can_follow(writer.log[..index], writer.log[index]) }

  if writer.log.get(index) is some(entry) {
    rules.prefix_is_sound(writer.log, index + 1, entry.student)
  }
}
