// Generated rows for the tests. They use few names and times, so that ties, repeats and exact
// boundaries are common.
import ./events { Action, Booking, Cancellation, Event }

pub type Student = ann | bo
pub type Lesson = a | b | c | d
pub type Tick = Int where 0 <= it <= 4
pub type Notice = Int where 1439 <= it <= 1441
pub type Start = Int where 0 <= it <= 1
pub type Lifetime = Int where 1 <= it <= 4

pub type Row =
  | cancel(Student, Lesson, Tick, Notice, Lifetime)
  | book(Student, Lesson, Tick, Start?)
  | expire(Student, Tick)

// No row is later than this.
pub const last_tick = 4

pub fn event_of(row: Row) -> Event {
  match row {
    :cancel(student, lesson, at, notice, lifetime) => Event {
      student: student.name,
      action: :cancel(Cancellation {
        lesson: lesson.name,
        at,
        starts: at + notice,
        expires: at + lifetime,
      }),
    }
    :book(student, lesson, at, starts) => Event {
      student: student.name,
      action: :book(Booking { lesson: lesson.name, at, starts }),
    }
    :expire(student, at) => Event { student: student.name, action: :expire(at) }
  }
}

// Writes the rows as a teacher would. Their names mustn't need quotes.
pub fn batch_of(rows: [Event]) -> Text {
  var text = "event,student,lesson,at,starts,expires\n"
  for row in rows {
    text.add(match row.action {
      :cancel(it) => "cancel,{row.student},{it.lesson},{it.at},{it.starts},{it.expires}\n"
      :book(it) =>
        "makeup,{row.student},{it.lesson},{it.at},{it.starts.map(starts => "{starts}") else ""},\n"
      :expire(at) => "expire,{row.student},,{at},,\n"
    })
  }

  text
}
