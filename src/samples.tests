// Generated rows for the tests. They use few names and times, so that ties, repeats and exact
// boundaries are common.
import ./events { Action, Booking, Cancellation, Event, Minute, Revocation }

pub type Student = ann | bo
pub type Lesson = a | b | c | d
pub type Tick = Int where 0 <= it <= 4
pub type Notice = Int where 1439 <= it <= 1441
pub type Start = Int where 0 <= it <= 1
pub type LessonStart = Int where 1439 <= it <= 1445
pub type Lifetime = Int where 1 <= it <= 4
pub type Note = agreed | mistake

pub type Row =
  | cancel(Student, Lesson, Tick, Notice, Lifetime)
  | book(Student, Lesson, Tick, Start?)
  | expire(Student, Tick)
  | award(Student, Lesson, Tick, Notice, Lifetime, Note)
  | refund(Student, Lesson, Tick, Start?, Note)
  | revoke(Student, Lesson, Tick, starts: LessonStart, Note)

// No row is later than this.
pub const last_tick = 4

pub fn event_of(row: Row) -> Event {
  (student, action): (Student, Action) = match row {
    :cancel(student, lesson, at, notice, lifetime) =>
      (student, :cancel(cancellation(lesson, at, notice, lifetime)))
    :book(student, lesson, at, starts) =>
      (student, :book(Booking { lesson: lesson.name, at, starts }))
    :expire(student, at) => (student, :expire(at))
    :award(student, lesson, at, notice, lifetime, note) =>
      (student, :award(cancellation(lesson, at, notice, lifetime), note.name))
    :refund(student, lesson, at, starts, note) =>
      (student, :refund(Booking { lesson: lesson.name, at, starts }, note.name))
    :revoke(student, lesson, at, starts, note) =>
      (student, :revoke(Revocation { lesson: lesson.name, at, starts }, note.name))
  }

  Event { student: student.name, action }
}

fn cancellation(lesson: Lesson, at: Tick, notice: Notice, lifetime: Lifetime) -> Cancellation {
  Cancellation { lesson: lesson.name, at, starts: at + notice, expires: at + lifetime }
}

// A correction seldom finds anything to reverse among so many names. So the rows of a crowded
// evening are all about one student's two lessons and two makeups.
pub fn events_of(rows: [Row], is_crowded: Bool) -> List<Event> {
  rows.map(row => if is_crowded { crowded(event_of(row)) } else { event_of(row) })
}

fn crowded(take event: Event) -> Event {
  event.student = "ann"
  match edit event.action {
    :cancel(it) | :award(it, _) => (it.lesson, it.starts) = (one_of_two(it.lesson), 1443)
    :book(it) | :refund(it, _) => (it.lesson, it.starts) = (one_of_two(it.lesson), none)
    :revoke(it, _) => (it.lesson, it.starts) = (one_of_two(it.lesson), 1443)
    :expire(_) => {}
  }

  event
}

fn one_of_two(lesson: Str) -> Text {
  if lesson is "a" | "c" { "a" } else { "b" }
}

// A batch's first line, without a `note` column and with one.
pub const header = "event,student,lesson,at,starts,expires\n"
pub const noted = "event,student,lesson,at,starts,expires,note\n"

// A row as a batch has it. A time that's none is left blank.
pub data Cells {
  event: Text,
  student: Text,
  lesson: Text = "",
  at: Minute?,
  starts: Minute? = none,
  expires: Minute? = none,
  note: Text = "",
}

pub fn cells_of(row: Event) -> Cells {
  (event, note): (Str, Str) = match row.action {
    :cancel(_) => ("cancel", "")
    :book(_) => ("makeup", "")
    :expire(_) => ("expire", "")
    :award(_, why) => ("award", why)
    :refund(_, why) => ("refund", why)
    :revoke(_, why) => ("revoke", why)
  }

  (lesson, at, starts, expires): (Str, Minute, Minute?, Minute?) = match row.action {
    :cancel(it) | :award(it, _) => (it.lesson, it.at, it.starts, it.expires)
    :book(it) | :refund(it, _) => (it.lesson, it.at, it.starts, none)
    :revoke(it, _) => (it.lesson, it.at, it.starts, none)
    :expire(time) => ("", time, none, none)
  }

  Cells { event, student: row.student, lesson, at, starts, expires, note }
}

pub fn Cells.without_time(self) -> Cells { Cells { ..self, at: none } }

// Writes the rows as a teacher would. Their names mustn't need quotes.
pub fn csv_of(rows: [Cells]) -> Text {
  var text = "{noted}"
  for row in rows {
    times = [row.at, row.starts, row.expires].map(time => time.map(it => "{it}") else "")
    text.add("{row.event},{row.student},{row.lesson},{times.join(",")},{row.note}\n")
  }

  text
}

pub fn batch_of(rows: [Event]) -> Text { csv_of(rows.map(cells_of)) }

// A crowded row, for a test that runs it on several evenings. Only the office's rows can be blank,
// so the others keep their times. A new blank award has to expire after `--now`, so an award's
// drawn expiry, which is at least 1, is counted from `good_until`.
pub fn evening_row(drawn: Row, is_blank: Bool, good_until: Minute) -> Cells {
  var row = crowded(event_of(drawn))
  if edit row.action is :award(it, _) { it.expires += good_until }
  cells = cells_of(row)
  if is_blank and row.action is not :cancel(_) | :book(_) { cells.without_time() } else { cells }
}
