// The ledger's rules, for claims to use. The program never runs them, and they call none of its
// code, so that one slip can't change both.
import ./account { Credit, Decision }

// What a student has. The credits are in the order of granting, which settles the last tie.
pub spec data Holdings { credits: [MapEntry<Text, Credit>] = [], paid_makeups: [Text] = [] }

spec fn Holdings.with_credit(self, lesson: Text, credit: Credit) -> Holdings {
  Holdings { ..self, credits: map_with_entry(@credits, lesson, credit) }
}

// Returns none if the decision can't follow, as when it spends a credit that's gone.
pub spec fn Holdings.after(self, decision: Decision) -> Holdings? {
  match decision {
    :granted(it) => {
      if map_get(@credits, it.lesson) is not none { return none }
      @with_credit(it.lesson, Credit { granted_at: it.at, expires: it.expires })
    }
    :spent(it, lesson) => {
      credit = try map_get(@credits, lesson)
      if not is_usable(credit, it.at) or @paid_makeups.has(it.lesson) { return none }
      paid = Holdings { ..self, paid_makeups: @paid_makeups + [it.lesson] }
      paid.with_credit(lesson, Credit { ..credit, state: :spent(it.at) })
    }
    :expired(lesson, at) => {
      credit = try map_get(@credits, lesson)
      if credit.state is not :live or at < credit.expires { return none }
      @with_credit(lesson, Credit { ..credit, state: :expired(at) })
    }
    :not_granted(_, _) | :not_spent(_, _) => self
  }
}

pub spec fn Holdings.after_all(self, decisions: [Decision]) -> Holdings? {
  last = decisions.last() else return self
  before = try @after_all(decisions[..decisions.size - 1])
  before.after(last)
}

pub spec fn is_usable(credit: Credit, at: Int) -> Bool {
  credit.state is :live and credit.granted_at <= at and not (at >= credit.expires)
}
