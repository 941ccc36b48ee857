// These tests run the real main on a simulated machine. So do those in commands/, which has a file
// for each group of rules. They share the batches and helpers below.
import server/scenarios { CommandResult, read_file, run_command, write_file }
import ./batch
import ./events { Event, Minute }
import ./ledger { Entry, Ledger }
import ./samples {
  Cells, Row, batch_of, cells_of, csv_of, evening_row, event_of, header, last_tick, noted,
}

// Ann's makeup with one teacher is paid by a cancellation with the other.
const piano = header + """
  cancel,ann,piano-1,100,1540,9000
  cancel,bo,piano-2,101,1540,9000
  makeup,ann,piano-extra,300,,
  """

pub const cello = header + """
  cancel,ann,cello-1,200,3000,5000
  makeup,bo,cello-extra,400,,
  """

pub const first_balances = """
  student  granted  spent  expired  balance
  ann            2      1        0        1
  bo             0      0        0        0

  """

pub const skip_advice = "to make it again, give another note or type its time"

// Runs the scene on a machine that has the batches `piano` and `cello`, and no log.
pub fn with_tool(scene: fn()) {
  scenarios.run(main, autostart: false, files: [("piano", piano), ("cello", cello)], scene)
}

// Runs the first evening, and then the scene.
pub fn after_first_evening(scene: fn()) {
  with_tool(() => {
    expect run_command("run --now 500 piano cello").stdout == first_balances
    scene()
  })
}

// Runs a command that has to succeed.
pub fn output_of(command: Str) -> Text {
  result = run_command(command)
  expect result.exit_code == 0
  result.stdout
}

test "a run merges the batches, whichever is named first" with scenarios {
  batches = each("piano cello", "cello piano")
  with_tool(() => {
    expect run_command("run --now 500 {batches}") == CommandResult {
      stdout: first_balances,
      stderr: """
        makeups: started a new log in makeups.jsonl
        info: granted student="ann" lesson="piano-1" reason="enough_notice" at=100
        warn: refused student="bo" lesson="piano-2" reason="short_notice" at=101
        info: granted student="ann" lesson="cello-1" reason="enough_notice" at=200
        info: spent student="ann" lesson="piano-extra" reason="earliest_expiry" at=300
        warn: refused student="bo" lesson="cello-extra" reason="no_credit" at=400

        """,
    }
  })
}

test "a wrong command line is refused" with scenarios {
  arguments = each("", "run piano", "run --now 500", "run --now=-1 piano", "run --now 1.5 piano")
  with_tool(() => {
    expect run_command(arguments) is CommandResult { exit_code: 2, stdout: "", .. }
  })
}

test "a credit carries over to another evening" with scenarios {
  after_first_evening(() => {
    write_file("next", header + "makeup,ann,piano-more,8999,,")
    expect run_command("run --now 9500 next").stdout.lines()[1]
      == "ann            2      2        0        0"
  })
}

test "a mistyped --now is refused if it's early, and loses no credit if it's late" with scenarios {
  after_first_evening(() => {
    expect run_command("run --now 399 piano") == CommandResult {
      exit_code: 2,
      stderr: "makeups: --now is earlier than the log, which goes up to minute 400\n",
    }

    expect run_command("run --now 9223372036854775807 piano").exit_code == 0
    expect run_command("run --now 400 piano").stdout == first_balances
  })
}

test "--now is held to the log's latest decision, even after a late batch" with scenarios {
  command = each("run piano", "balances")
  after_first_evening(() => {
    write_file("late", header + "makeup,bo,cello-early,50,,")
    expect run_command("run --now 500 late").exit_code == 0
    expect run_command("{command} --now 399") == CommandResult {
      exit_code: 2,
      stderr: "makeups: --now is earlier than the log, which goes up to minute 400\n",
    }

    expect run_command("{command} --now 400").stdout == first_balances
  })
}

test "balances drop a credit at its expiry, and save nothing" with scenarios {
  after_first_evening(() => {
    expect run_command("balances --now 9000").stdout.lines()[1]
      == "ann            2      1        1        0"
    expect run_command("balances --now 8999") == CommandResult { stdout: first_balances }
    expect run_command("balances --now 399").exit_code == 2
  })
}

test "a search explains every decision about one student" with scenarios {
  after_first_evening(() => {
    write_file(
      "next",
      header + """
        cancel,ann,piano-1,600,1540,9000
        cancel,ann,piano-3,601,600,9000
        makeup,ann,piano-extra,602,,
        cancel,anna,piano-4,603,3000,9000
        expire,ann,,9000,,
        makeup,ann,piano-more,9001,,
        """,
    )
    expect run_command("run --now 9001 next").exit_code == 0
    expect run_command("search ann") == CommandResult {
      stdout: """
          at  lesson       decision  reason
         100  piano-1      granted   cancelled 1440 minutes before the start at 1540; the credit expires at 9000
         200  cello-1      granted   cancelled 2800 minutes before the start at 3000; the credit expires at 5000
         300  piano-extra  spent     makeup paid by the credit from cello-1 at 3000, which was next to expire
         600  piano-1      refused   this lesson has already earned a credit
         601  piano-3      refused   cancelled 1 minute after the start at 600; a credit needs 1440 minutes' notice
         602  piano-extra  refused   this makeup is already paid for
        9000  piano-1      expired   the credit from the lesson at 1540 wasn't spent before its expiry
        9001  piano-more   refused   no unexpired credit to pay for the makeup

        """,
    }
  })
}

test "a search tells an unknown student from a missing log" with scenarios {
  after_first_evening(() => {
    expect run_command("search an")
      == CommandResult { exit_code: 1, stderr: "makeups: the log has nothing about an\n" }
    expect run_command("--log other search ann") == CommandResult {
      exit_code: 3,
      stderr: "makeups: couldn't read the log: other: no such file or folder\n",
    }
  })
}

test "a search keeps the log's order after a late batch" with scenarios {
  after_first_evening(() => {
    write_file("late", header + "cancel,bo,cello-0,50,50,9000")
    expect run_command("run --now 500 late").exit_code == 0
    expect run_command("search bo").stdout == """
       at  lesson       decision  reason
      101  piano-2      refused   cancelled 1439 minutes before the start at 1540; a credit needs 1440 minutes' notice
      400  cello-extra  refused   no unexpired credit to pay for the makeup
       50  cello-0      refused   cancelled 0 minutes before the start at 50; a credit needs 1440 minutes' notice

      """
  })
}

test "a write-off is announced, and so is a single skipped row" with scenarios {
  after_first_evening(() => {
    write_file("next", header + "makeup,bo,cello-extra,400,,\nexpire,ann,,9000,,")
    expect run_command("run --now 9000 next").stderr == """
      info: expired student="ann" lesson="piano-1" reason="overdue" at=9000
      makeups: skipped 1 row that the log already has

      """
  })
}

// ledger.tests compares the ledger with a model. This ties the files and the output to the ledger.
test "the commands save and print what the ledger decides" (evenings: [[List<Row>; 2]; 2])
    with scenarios {
  with_tool(() => {
    var school = Ledger.new(), entries = List<ledger.Entry>()
    for batches in evenings {
      (one, two) = (batches[0].map(event_of), batches[1].map(event_of))
      write_file("one", batch_of(one))
      write_file("two", batch_of(two))
      entries.append(school.process(one + two).entries)

      result = run_command("run --now {last_tick} one two")
      expect result.exit_code == 0 and result.stdout == report.balances(school.standings(last_tick))
      expect read_file("makeups.jsonl") == logbook.extended([], entries).utf8()
      expect run_command("balances --now {last_tick}").stdout == result.stdout
    }

    found = entries.filter(entry => entry.student == "ann").map(entry => Record.of(entry))
    expect run_command("search ann").stdout
      == if found.is_empty() { "" } else { report.history(found) }
  })
}

test "a correction with a blank time is made at --now, among the other rows" with scenarios {
  with_tool(() => {
    teacher = header + """
      cancel,ann,p1,100,2000,9000
      cancel,ann,p2,150,3000,90000
      makeup,ann,m1,200,4000,
      cancel,bo,p3,101,1540,9000
      """
    write_file("piano.csv", teacher)
    write_file("office1.csv", "{noted}award,bo,p3,,1540,9000,our phone was down")
    expect output_of("run --now 500 piano.csv office1.csv") == """
      student  granted  spent  expired  balance
      ann            2      1        0        1
      bo             1      0        0        1

      """

    office2 = noted + """
      award,ann,p2,,3000,9500,the expiry is 9500
      revoke,ann,p2,  ,3000,,the expiry was mistyped
      refund,ann,m1,,4000,,the teacher is ill
      award,cy,v1,650,600,9000,snow
      """
    write_file("office2.csv", office2)
    piano2 = header + """
      makeup,ann,m1,700,5000,
      makeup,bo,m2,499,,
      """
    write_file("piano2.csv", piano2)
    expect output_of("run --now 700 office2.csv piano2.csv") == """
      student  granted  spent  expired  balance
      ann            2      1        0        1
      bo             1      0        0        1
      cy             1      0        0        1

      """

    expect output_of("search ann") == """
       at  lesson  decision  reason
      100  p1      granted   cancelled 1900 minutes before the start at 2000; the credit expires at 9000
      150  p2      granted   cancelled 2850 minutes before the start at 3000; the credit expires at 90000
      200  m1      spent     makeup paid by the credit from p1 at 2000, which was next to expire
      700  m1      refunded  the credit from p1 at 2000 is returned; note: the teacher is ill
      700  p2      revoked   the credit from the lesson at 3000 is taken back; note: the expiry was mistyped
      700  p2      granted   awarded for the lesson at 3000; the credit expires at 9500; note: the expiry is 9500
      700  m1      spent     makeup paid by the credit from p1 at 2000, which was next to expire

      """
  })
}

test "a blank time reverses nothing from its own minute, and writes off at each --now"
    with scenarios {
  with_tool(() => {
    teacher = header + """
      cancel,di,c1,10,2000,600
      cancel,di,c2,20,3000,601
      cancel,di,c3,30,4000,700
      cancel,di,c4,600,5000,650
      makeup,di,m1,600,,
      """
    write_file("cello.csv", teacher)
    office = noted + """
      refund,di,m1,,,,called off
      revoke,di,c4,,5000,,wrong student
      """
    write_file("office.csv", office)
    write_file("overdue.csv", "{header}expire,di,,,,")
    expect output_of("run --now 600 cello.csv office.csv overdue.csv") == """
      student  granted  spent  expired  balance
      di             4      1        1        2

      """

    expect output_of("run --now 650 overdue.csv") == """
      student  granted  spent  expired  balance
      di             4      1        2        1

      """

    expect output_of("search di") == """
       at  lesson  decision  reason
       10  c1      granted   cancelled 1990 minutes before the start at 2000; the credit expires at 600
       20  c2      granted   cancelled 2980 minutes before the start at 3000; the credit expires at 601
       30  c3      granted   cancelled 3970 minutes before the start at 4000; the credit expires at 700
      600  m1      refused   no earlier payment to refund; note: called off
      600  c4      refused   no earlier credit to revoke; note: wrong student
      600  c4      granted   cancelled 4400 minutes before the start at 5000; the credit expires at 650
      600  m1      spent     makeup paid by the credit from c2 at 3000, which was next to expire
      600  c1      expired   the credit from the lesson at 2000 wasn't spent before its expiry
      650  c4      expired   the credit from the lesson at 5000 wasn't spent before its expiry

      """
  })
}

test "a correction with a blank time counts once, however late it's rerun" with scenarios {
  // After each correction, a later row gives it something to do again.
  (correction, later, named) = each(
    (
      "refund,ann,piano-extra,,,,ill",
      "makeup,ann,piano-extra,700,,,",
      "refund for ann, piano-extra",
    ),
    (
      "revoke,ann,piano-1,,1540,,mistyped",
      "award,ann,piano-1,700,1540,8000,replaced",
      "revoke for ann, piano-1",
    ),
    (
      "award,bo,piano-2,,1540,9000,snow",
      "revoke,bo,piano-2,700,1540,,no snow",
      "award for bo, piano-2",
    ),
  )

  after_first_evening(() => {
    write_file("office", noted + correction)
    write_file("later", noted + later)
    expect output_of("run --now 600 office") != first_balances
    balances = output_of("run --now 700 later")
    saved = read_file("makeups.jsonl")

    write_file("respelled", noted + correction.replace("piano", "pi\u{ad}ano"))
    notice = "makeups: skipped the {named}, which the log has from minute 600; {skip_advice}\n"
    expect run_command("run --now 800 office respelled") == CommandResult {
      stdout: balances,
      stderr: "{notice}{notice}makeups: skipped 2 rows that the log already has\n",
    }

    expect read_file("makeups.jsonl") == saved
  })
}

test "a correction can be made again with another note, or with a typed time" with scenarios {
  again = each(
    "refund,ann,piano-extra,,,,ill again",
    "refund,ann,piano-extra,700,,,ill",
    "refund,ann,piano-extra,,,,ill\nrefund,ann,piano-extra,700,,,ill",
  )

  after_first_evening(() => {
    write_file("office", "{noted}refund,ann,piano-extra,,,,ill\nmakeup,ann,piano-extra,600,,,")
    expect output_of("run --now 600 office") == first_balances
    write_file("again", noted + again)
    expect output_of("run --now 700 again").lines()[1]
      == "ann            2      0        0        2"
  })
}

test "a refused blank correction is judged again at its first minute, until it succeeds"
    with scenarios {
  with_tool(() => {
    write_file("office", "{noted}refund,ann,m1,,,,ill")
    write_file("late", "{header}cancel,ann,p1,100,2000,9000\nmakeup,ann,m1,200,,")
    for arguments in ["500 office", "500 office", "600 office", "700 office late", "800 office"] {
      _ = output_of("run --now {arguments}")
    }

    expect output_of("search ann") == """
       at  lesson  decision  reason
      500  m1      refused   no earlier payment to refund; note: ill
      100  p1      granted   cancelled 1900 minutes before the start at 2000; the credit expires at 9000
      200  m1      spent     makeup paid by the credit from p1 at 2000, which was next to expire
      500  m1      refunded  the credit from p1 at 2000 is returned; note: ill

      """
  })
}

test "of several refusals, typed or not, the first in the log gives the minute" with scenarios {
  with_tool(() => {
    for at in [500, 400, 600] {
      write_file("typed", "{noted}refund,ann,m1,{at},,,ill")
      _ = output_of("run --now 600 typed")
    }

    // The booking at 500 is paid only if the refund takes its old place in the order.
    office = noted + """
      refund,ann,m1,,,,ill
      cancel,ann,p1,100,2000,9000,
      makeup,ann,m1,200,,,
      makeup,ann,m2,500,,,
      """
    write_file("office", office)
    expect run_command("run --now 700 office").stderr == """
      info: granted student="ann" lesson="p1" reason="enough_notice" at=100
      info: spent student="ann" lesson="m1" reason="earliest_expiry" at=200
      info: refunded student="ann" lesson="m1" reason="called_off" at=500
      info: spent student="ann" lesson="m2" reason="earliest_expiry" at=500

      """
  })
}

// The model keeps a second log, for which it types each blank time and leaves out what's been made.
test "a blank time is the same as typing --now, unless the log has the correction" (
  evenings: [List<(Row, Bool)>; 2],
) with scenarios {
  with_tool(() => {
    var school = Ledger.new(), entries = List<Entry>()
    var made = Set<Cells>(), first_refusals = Map<Cells, Cells>()
    turns = [0, 1, 0, 1]
    last_now = last_tick + turns.size - 1
    for turn, evening in turns {
      now = last_tick + turn
      mixed = evenings[evening].map(((row, is_blank)) => evening_row(row, is_blank, last_now))
      var typed = List<Cells>()
      for row in mixed {
        if row.at is not none {
          typed.push(row)
        } else if not made.has(row) {
          typed.push(first_refusals.get(row) else Cells { ..row, at: now })
        }
      }

      rows = batch.read(csv_of(typed), now).0
      entries.append(school.process(rows.map(row => row.event)).entries)
      for entry in entries {
        row = correction_in(entry) else continue
        if entry.decision.is_refusal() {
          _ = first_refusals.get_or_insert(row.without_time(), row)
        } else {
          made.add(row.without_time())
        }
      }

      write_file("mixed", csv_of(mixed))
      expect output_of("run --now {now} mixed") == report.balances(school.standings(now))
      expect read_file("makeups.jsonl") == logbook.extended([], entries).utf8()
    }
  })
}

test "a refused blank revoke doesn't take its own replacement when it's run again" with scenarios {
  with_tool(() => {
    write_file("office", "{noted}revoke,ann,p1,,1540,,mistyped\naward,ann,p1,,1540,8000,shortened")
    for now in [600, 700] {
      expect output_of("run --now {now} office").lines()[1..]
        == ["ann            1      0        0        1"]
    }
  })
}

test "a refused blank correction doesn't undo later work when it's run again" with scenarios {
  // The last row of each is refused, and the later one gives it something to do.
  (office, later) = each(
    (
      "refund,ann,piano-extra,,,,parent rang\nrefund,ann,piano-extra,,,,teacher ill",
      "makeup,ann,piano-extra,650,,,",
    ),
    ("award,ann,piano-1,,1540,9000,agreed", "revoke,ann,piano-1,650,1540,,wrong student"),
    ("revoke,bo,piano-2,,1540,,mistyped", "award,bo,piano-2,650,1540,9000,snow"),
  )

  after_first_evening(() => {
    write_file("office", noted + office)
    write_file("later", noted + later)
    _ = output_of("run --now 600 office")
    balances = output_of("run --now 650 later")
    saved = read_file("makeups.jsonl")
    expect output_of("run --now 700 office") == balances
    expect read_file("makeups.jsonl") == saved
  })
}

// The correction that a decision is about.
fn correction_in(entry: Entry) -> Cells? {
  action: events.Action = match entry.decision {
    :awarded(it, note) | :not_awarded(it, note) => :award(it, note)
    :refunded(it, note, _) | :not_refunded(it, note) => :refund(it, note)
    :revoked(it, note) | :not_revoked(it, note, _) => :revoke(it, note)
    else => return none
  }

  cells_of(Event { student: entry.student, action })
}

fn saved_entries() -> List<Entry> {
  saved = read_file("makeups.jsonl") else panic("a run saved the log")
  Logbook.read(saved).records.filter_map(record => record.to_entry())
}

// A correction only reverses what's dated before it, so then it can't reverse later work.
test "however it's rerun, a blank correction is never logged later than its first run" (
  evenings: [List<Row>; 3],
) with scenarios {
  with_tool(() => {
    var first_runs = Map<Cells, Minute>()
    turns = [0, 1, 0, 2, 1, 0]
    last_now = last_tick + turns.size - 1
    for turn, evening in turns {
      now = last_tick + turn
      rows = evenings[evening].map(row => evening_row(row, is_blank: true, good_until: last_now))
      for row in rows { _ = first_runs.get_or_insert(row, now) }
      write_file("office", csv_of(rows))
      _ = output_of("run --now {now} office")
    }

    for row in saved_entries().filter_map(correction_in) {
      expect row.at == first_runs[row.without_time()]
    }
  })
}

test "the skipped half of a replacement is named" with scenarios {
  with_tool(() => {
    snow = "award,ann,p1,,1540,9000,snow"
    write_file("snow", noted + snow)
    write_file("replace", "{noted}revoke,ann,p1,,1540,,mistyped\naward,ann,p1,,1540,8000,shortened")
    write_file("back", "{noted}revoke,ann,p1,,1540,,going back\n{snow}")
    _ = output_of("run --now 500 snow")
    _ = output_of("run --now 600 replace")
    result = run_command("run --now 700 back")
    expect result.exit_code == 0 and result.stderr == """
      info: revoked student="ann" lesson="p1" reason="taken_back" at=700
      makeups: skipped the award for ann, p1, which the log has from minute 500; {skip_advice}
      makeups: skipped 1 row that the log already has

      """
  })
}

// The line that names a skipped correction, given a row that the log has for it.
fn skip_line(row: Cells) -> Text {
  at = row.at else panic("the log gives every time")
  "makeups: skipped the {row.event} for {row.student}, {row.lesson}, "
    + "which the log has from minute {at}; {skip_advice}"
}

test "a run names just the blank corrections that it skips for an earlier run's sake" (
  evenings: [List<(Row, Bool)>; 2],
) with scenarios {
  with_tool(() => {
    var before = List<Entry>()
    turns = [0, 1, 0, 1]
    last_now = last_tick + turns.size - 1
    for turn, evening in turns {
      rows = evenings[evening].map(((row, is_blank)) => evening_row(row, is_blank, last_now))
      write_file("office", csv_of(rows))
      result = run_command("run --now {last_tick + turn} office")
      after = saved_entries()
      added = after[before.size..].filter_map(correction_in)
      successes_first = before.sorted_by(it => it.decision.is_refusal()).filter_map(correction_in)
      var expected = List<Text>()
      for blank in rows.filter(row => row.at is none) {
        logged = successes_first.first_where(row => row.without_time() == blank) else continue
        if not added.has(logged) { expected.push(skip_line(logged)) }
      }

      named = result.stderr.lines().filter(line => line.starts_with("makeups: skipped the "))
      expect result.exit_code == 0 and named.sorted().join("\n") == expected.sorted().join("\n")
      before = after
    }
  })
}

test "late batches complete a rerun's refused corrections, and it undoes nothing newer"
    with scenarios {
  with_tool(() => {
    office = noted + """
      revoke,ann,p1,,1540,,mistyped
      award,ann,p1,,1540,8000,shortened
      refund,bo,m1,,4000,,teacher ill
      refund,bo,m1,,4000,,parent rang
      refund,bo,m2,,,,called off
      award,cy,c3,,2000,9000,agreed
      """
    teacher = noted + """
      cancel,bo,c1,100,2000,8000,
      cancel,bo,c2,110,3000,9000,
      makeup,bo,m1,200,4000,,
      cancel,cy,c3,100,2000,9000,
      """
    write_file("office.csv", office)
    write_file("cello.csv", teacher)
    expect output_of("run --now 600 office.csv cello.csv") == """
      student  granted  spent  expired  balance
      ann            1      0        0        1
      bo             2      0        0        2
      cy             1      0        0        1

      """

    write_file("piano.csv", "{noted}cancel,ann,p1,100,1540,9000,\nmakeup,bo,m2,599,,,\n")
    write_file("next.csv", "{noted}makeup,bo,m1,650,4000,,\nrevoke,cy,c3,,2000,,wrong student\n")
    result = run_command("run --now 700 office.csv piano.csv next.csv")
    expect result.exit_code == 0
    expect result.stderr.contains(
      "skipped the revoke for ann, p1, which the log has from minute 600"
    )
    expect result.stdout == """
      student  granted  spent  expired  balance
      ann            1      0        0        1
      bo             2      1        0        1
      cy             0      0        0        0

      """

    expect output_of("search bo") == """
       at  lesson  decision  reason
      100  c1      granted   cancelled 1900 minutes before the start at 2000; the credit expires at 8000
      110  c2      granted   cancelled 2890 minutes before the start at 3000; the credit expires at 9000
      200  m1      spent     makeup paid by the credit from c1 at 2000, which was next to expire
      600  m1      refunded  the credit from c1 at 2000 is returned; note: parent rang
      600  m1      refused   no earlier payment to refund; note: teacher ill
      600  m2      refused   no earlier payment to refund; note: called off
      599  m2      spent     makeup paid by the credit from c2 at 3000, which was next to expire
      600  m2      refunded  the credit from c2 at 3000 is returned; note: called off
      650  m1      spent     makeup paid by the credit from c1 at 2000, which was next to expire

      """
  })
}

test "over four evenings, an award is replaced, skipped, and made afresh with another expiry"
    with scenarios {
  with_tool(() => {
    first = noted + """
      cancel,bo,p2,100,1540,9500,
      makeup,bo,m1,200,,,
      refund,bo,m1,,,,teacher ill
      cancel,cy,p3,100,1540,9500,
      award,cy,p3,,1540,8500,agreed
      """
    second = noted + """
      revoke,ann,p1,,1540,,mistyped
      award,ann,p1,,1540,8000,shortened
      makeup,bo,m1,550,,,
      refund,bo,m1,,,,teacher\u{a0}ill
      """
    write_file("snow", "{noted}award,ann,p1,,1540,9000,snow\n")
    write_file("first", first)
    write_file("second", second)
    write_file("back", "{noted}revoke,ann,p1,,1540,,going back\n")
    write_file("last", "{noted}award,ann,p1,,1540,9900,snow\n")
    expect output_of("run --now 500 snow first") == """
      student  granted  spent  expired  balance
      ann            1      0        0        1
      bo             1      0        0        1
      cy             1      0        0        1

      """

    evenings = [
      ("600 second", 1, "refund for bo, m1"),
      ("700 back snow", 0, "award for ann, p1"),
      ("9000 snow first last", 1, "award for cy, p3"),
    ]
    for (arguments, credits, named) in evenings {
      result = run_command("run --now {arguments}")
      expect result.exit_code == 0
      expect result.stderr.contains(
        "skipped the {named}, which the log has from minute 500; {skip_advice}"
      )
      expect result.stdout == """
        student  granted  spent  expired  balance
        ann            {credits}      0        0        {credits}
        bo             1      1        0        0
        cy             1      0        0        1

        """
    }
  })
}
