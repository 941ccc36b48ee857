// Generated rows for the tests. They use few names and times, so that ties, repeats and exact
// boundaries are common.
import ./events { Action, Booking, Cancellation, Event, Revocation }

pub type Student = ann | bo
pub type Lesson = a | b | c | d
pub type Tick = Int where 0 <= it <= 4
pub type Notice = Int where 1439 <= it <= 1441
pub type Start = Int where 0 <= it <= 1
pub type LessonStart = Int where 1439 <= it <= 1445
pub type Lifetime = Int where 1 <= it <= 4
pub type Note = agreed | mistake

pub type Row =
  | cancel(Student, Lesson, Tick, Notice, Lifetime)
  | book(Student, Lesson, Tick, Start?)
  | expire(Student, Tick)
  | award(Student, Lesson, Tick, Notice, Lifetime, Note)
  | refund(Student, Lesson, Tick, Start?, Note)
  | revoke(Student, Lesson, Tick, starts: LessonStart, Note)

// No row is later than this.
pub const last_tick = 4

pub fn event_of(row: Row) -> Event {
  (student, action): (Student, Action) = match row {
    :cancel(student, lesson, at, notice, lifetime) =>
      (student, :cancel(cancellation(lesson, at, notice, lifetime)))
    :book(student, lesson, at, starts) =>
      (student, :book(Booking { lesson: lesson.name, at, starts }))
    :expire(student, at) => (student, :expire(at))
    :award(student, lesson, at, notice, lifetime, note) =>
      (student, :award(cancellation(lesson, at, notice, lifetime), note.name))
    :refund(student, lesson, at, starts, note) =>
      (student, :refund(Booking { lesson: lesson.name, at, starts }, note.name))
    :revoke(student, lesson, at, starts, note) =>
      (student, :revoke(Revocation { lesson: lesson.name, at, starts }, note.name))
  }

  Event { student: student.name, action }
}

fn cancellation(lesson: Lesson, at: Tick, notice: Notice, lifetime: Lifetime) -> Cancellation {
  Cancellation { lesson: lesson.name, at, starts: at + notice, expires: at + lifetime }
}

// A correction seldom finds anything to reverse among so many names. So the rows of a crowded
// evening are all about one student's two lessons and two makeups.
pub fn events_of(rows: [Row], is_crowded: Bool) -> List<Event> {
  rows.map(row => if is_crowded { crowded(event_of(row)) } else { event_of(row) })
}

fn crowded(take event: Event) -> Event {
  event.student = "ann"
  match edit event.action {
    :cancel(it) | :award(it, _) => (it.lesson, it.starts) = (one_of_two(it.lesson), 1443)
    :book(it) | :refund(it, _) => (it.lesson, it.starts) = (one_of_two(it.lesson), none)
    :revoke(it, _) => (it.lesson, it.starts) = (one_of_two(it.lesson), 1443)
    :expire(_) => {}
  }

  event
}

fn one_of_two(lesson: Str) -> Text {
  if lesson is "a" | "c" { "a" } else { "b" }
}

// Writes the rows as a teacher would. Their names mustn't need quotes.
pub fn batch_of(rows: [Event]) -> Text {
  var text = "event,student,lesson,at,starts,expires,note\n"
  for row in rows {
    text.add(match row.action {
      :cancel(it) => "cancel,{row.student},{cancellation_cells(it)},\n"
      :book(it) => "makeup,{row.student},{booking_cells(it)},\n"
      :expire(at) => "expire,{row.student},,{at},,,\n"
      :award(it, note) => "award,{row.student},{cancellation_cells(it)},{note}\n"
      :refund(it, note) => "refund,{row.student},{booking_cells(it)},{note}\n"
      :revoke(it, note) => "revoke,{row.student},{it.lesson},{it.at},{it.starts},,{note}\n"
    })
  }

  text
}

fn cancellation_cells(it: Cancellation) -> Text { "{it.lesson},{it.at},{it.starts},{it.expires}" }

fn booking_cells(it: Booking) -> Text {
  "{it.lesson},{it.at},{it.starts.map(starts => "{starts}") else ""},"
}
