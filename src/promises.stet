// What a parent who reads the log can count on. These say what must never happen, without the
// rules' help, and hold for the log of every Ledger.
import ./events { Minute }
import ./ledger { Entry, Ledger }
import ./rules { holdings_in }

spec fn grants(entry: Entry, student: Text, lesson: Text) -> Bool {
  entry.student == student and entry.decision is :granted(it) and it.lesson == lesson
}

spec fn pays_for(entry: Entry, student: Text, makeup: Text) -> Bool {
  entry.student == student and entry.decision is :spent(it, _) and it.lesson == makeup
}

spec fn uses_up(entry: Entry, student: Text, lesson: Text) -> Bool {
  entry.student == student
    and entry.decision is :spent(_, credit) | :expired(credit, _)
    and credit == lesson
}

pub proof fn nothing_counts_twice(school: Ledger, student: Text, lesson: Text) {
  // No lesson earns two credits, and no makeup costs two.
  claim school.log.count(entry => grants(entry, student, lesson)) <= 1
  claim school.log.count(entry => pays_for(entry, student, lesson)) <= 1

  // A credit is spent or written off at most once, and only if it was granted.
  claim school.log.count(entry => uses_up(entry, student, lesson))
    <= school.log.count(entry => grants(entry, student, lesson))

  holdings_count_entries(school.log, student, lesson)
}

pub proof fn expiry_is_kept(school: Ledger, grant: Entry, use: Entry) {
  require school.log.has(grant), school.log.has(use), grant.student == use.student

  // No credit is spent at or after its expiry, or written off before it.
  claim if grant.decision is :granted(it) {
    match use.decision {
      :spent(booking, credit) => credit != it.lesson or it.at <= booking.at < it.expires
      :expired(credit, at) => credit != it.lesson or at >= it.expires
      else => true
    }
  }

  holdings_keep_times(school.log, grant)
  holdings_keep_times(school.log, use)
}

// The table's grants and spends are those in the student's part of the log.
pub proof fn standings_count_the_log(school: Ledger, now: Minute) {
  claim every (student, standing) in school.standings(now) {
    standing.granted == grant_count(school.log, student)
      and standing.spent == spend_count(school.log, student)
  } by {
    holdings_have_totals(school.log, student)
  }
}

spec fn grant_count(log: [Entry], student: Text) -> Int {
  log.count(entry => entry.student == student and entry.decision is :granted(_))
}

spec fn spend_count(log: [Entry], student: Text) -> Int {
  log.count(entry => entry.student == student and entry.decision is :spent(_, _))
}

proof fn holdings_have_totals(log: [Entry], student: Text) {
  claim if holdings_in(log, student) is some(has) {
    has.credits.size == grant_count(log, student)
      and has.paid_makeups.size == spend_count(log, student)
  }

  if log.size > 0 { holdings_have_totals(log[..log.size - 1], student) }
}

proof fn holdings_count_entries(log: [Entry], student: Text, lesson: Text) {
  claim if holdings_in(log, student) is some(has) {
    credit = map_get(has.credits, lesson)
    log.count(entry => grants(entry, student, lesson)) == Int(credit is not none)
      and log.count(entry => pays_for(entry, student, lesson)) == Int(has.paid_makeups.has(lesson))
      and log.count(entry => uses_up(entry, student, lesson))
        == Int(credit is some(it) and it.state is not :live)
  }

  if log.size > 0 { holdings_count_entries(log[..log.size - 1], student, lesson) }
}

proof fn holdings_keep_times(log: [Entry], entry: Entry) {
  claim if log.has(entry) and holdings_in(log, entry.student) is some(has) {
    match entry.decision {
      :granted(it) => map_get(has.credits, it.lesson) is some(credit)
        and credit.granted_at == it.at
        and credit.expires == it.expires
      :spent(it, lesson) => map_get(has.credits, lesson) is some(credit)
        and credit.state is not :live
        and credit.granted_at <= it.at < credit.expires
      :expired(lesson, at) => map_get(has.credits, lesson) is some(credit)
        and credit.state is not :live
        and at >= credit.expires
      else => true
    }
  }

  if log.size > 0 { holdings_keep_times(log[..log.size - 1], entry) }
}
