// These tests run the real main on a simulated machine. So do those in commands/, which has a file
// for each group of rules. They share the batches and helpers below.
import server/scenarios { CommandResult, read_file, run_command, write_file }
import ./events { Event }
import ./ledger { Entry, Ledger }
import ./samples { Cells, Row, batch_of, cells_of, event_of, header, last_tick }

// Ann's makeup with one teacher is paid by a cancellation with the other.
const piano = header + """
  cancel,ann,piano-1,100,1540,9000
  cancel,bo,piano-2,101,1540,9000
  makeup,ann,piano-extra,300,,
  """

pub const cello = header + """
  cancel,ann,cello-1,200,3000,5000
  makeup,bo,cello-extra,400,,
  """

pub const first_balances = """
  student  granted  spent  expired  balance
  ann            2      1        0        1
  bo             0      0        0        0

  """

pub const skip_advice = "to make it again, give another note or type its time"

// Runs the scene on a machine that has the batches `piano` and `cello`, and no log.
pub fn with_tool(scene: fn()) {
  scenarios.run(main, autostart: false, files: [("piano", piano), ("cello", cello)], scene)
}

// Runs the first evening, and then the scene.
pub fn after_first_evening(scene: fn()) {
  with_tool(() => {
    expect run_command("run --now 500 piano cello").stdout == first_balances
    scene()
  })
}

// Runs a command that has to succeed.
pub fn output_of(command: Str) -> Text {
  result = run_command(command)
  expect result.exit_code == 0
  result.stdout
}

// The correction that a decision is about.
pub fn correction_in(entry: Entry) -> Cells? {
  action: events.Action = match entry.decision {
    :awarded(it, note) | :not_awarded(it, note) => :award(it, note)
    :refunded(it, note, _) | :not_refunded(it, note) => :refund(it, note)
    :revoked(it, note) | :not_revoked(it, note, _) => :revoke(it, note)
    else => return none
  }

  cells_of(Event { student: entry.student, action })
}

test "a run merges the batches, whichever is named first" with scenarios {
  batches = each("piano cello", "cello piano")
  with_tool(() => {
    expect run_command("run --now 500 {batches}") == CommandResult {
      stdout: first_balances,
      stderr: """
        makeups: started a new log in makeups.jsonl
        info: granted student="ann" lesson="piano-1" reason="enough_notice" at=100
        warn: refused student="bo" lesson="piano-2" reason="short_notice" at=101
        info: granted student="ann" lesson="cello-1" reason="enough_notice" at=200
        info: spent student="ann" lesson="piano-extra" reason="earliest_expiry" at=300
        warn: refused student="bo" lesson="cello-extra" reason="no_credit" at=400

        """,
    }
  })
}

test "a credit carries over to another evening" with scenarios {
  after_first_evening(() => {
    write_file("next", header + "makeup,ann,piano-more,8999,,")
    expect run_command("run --now 9500 next").stdout.lines()[1]
      == "ann            2      2        0        0"
  })
}

test "a write-off is announced, and so is a single skipped row" with scenarios {
  after_first_evening(() => {
    write_file("next", header + "makeup,bo,cello-extra,400,,\nexpire,ann,,9000,,")
    expect run_command("run --now 9000 next").stderr == """
      info: expired student="ann" lesson="piano-1" reason="overdue" at=9000
      makeups: skipped 1 row that the log already has

      """
  })
}

// ledger.tests compares the ledger with a model. This ties the files and the output to the ledger.
test "the commands save and print what the ledger decides" (evenings: [[List<Row>; 2]; 2])
    with scenarios {
  with_tool(() => {
    var school = Ledger.new(), entries = List<ledger.Entry>()
    for batches in evenings {
      (one, two) = (batches[0].map(event_of), batches[1].map(event_of))
      write_file("one", batch_of(one))
      write_file("two", batch_of(two))
      entries.append(school.process(one + two).entries)

      result = run_command("run --now {last_tick} one two")
      expect result.exit_code == 0 and result.stdout == report.balances(school.standings(last_tick))
      expect read_file("makeups.jsonl") == logbook.extended([], entries).utf8()
      expect run_command("balances --now {last_tick}").stdout == result.stdout
    }

    found = entries.filter(entry => entry.student == "ann").map(entry => Record.of(entry))
    expect run_command("search ann").stdout
      == if found.is_empty() { "" } else { report.history(found) }
  })
}

test "a wrong command line is refused" with scenarios {
  arguments = each("", "run piano", "run --now 500", "run --now=-1 piano", "run --now 1.5 piano")
  with_tool(() => {
    expect run_command(arguments) is CommandResult { exit_code: 2, stdout: "", .. }
  })
}

test "a mistyped --now is refused if it's early, and loses no credit if it's late" with scenarios {
  after_first_evening(() => {
    expect run_command("run --now 399 piano") == CommandResult {
      exit_code: 2,
      stderr: "makeups: --now is earlier than the log, which goes up to minute 400\n",
    }

    expect run_command("run --now 9223372036854775807 piano").exit_code == 0
    expect run_command("run --now 400 piano").stdout == first_balances
  })
}

test "--now is held to the log's latest decision, even after a late batch" with scenarios {
  command = each("run piano", "balances")
  after_first_evening(() => {
    write_file("late", header + "makeup,bo,cello-early,50,,")
    expect run_command("run --now 500 late").exit_code == 0
    expect run_command("{command} --now 399") == CommandResult {
      exit_code: 2,
      stderr: "makeups: --now is earlier than the log, which goes up to minute 400\n",
    }

    expect run_command("{command} --now 400").stdout == first_balances
  })
}

test "balances drop a credit at its expiry, and save nothing" with scenarios {
  after_first_evening(() => {
    expect run_command("balances --now 9000").stdout.lines()[1]
      == "ann            2      1        1        0"
    expect run_command("balances --now 8999") == CommandResult { stdout: first_balances }
    expect run_command("balances --now 399").exit_code == 2
  })
}

test "a search explains every decision about one student" with scenarios {
  after_first_evening(() => {
    write_file(
      "next",
      header + """
        cancel,ann,piano-1,600,1540,9000
        cancel,ann,piano-3,601,600,9000
        makeup,ann,piano-extra,602,,
        cancel,anna,piano-4,603,3000,9000
        expire,ann,,9000,,
        makeup,ann,piano-more,9001,,
        """,
    )
    expect run_command("run --now 9001 next").exit_code == 0
    expect run_command("search ann") == CommandResult {
      stdout: """
          at  lesson       decision  reason
         100  piano-1      granted   cancelled 1440 minutes before the start at 1540; the credit expires at 9000
         200  cello-1      granted   cancelled 2800 minutes before the start at 3000; the credit expires at 5000
         300  piano-extra  spent     makeup paid by the credit from cello-1 at 3000, which was next to expire
         600  piano-1      refused   this lesson has already earned a credit
         601  piano-3      refused   cancelled 1 minute after the start at 600; a credit needs 1440 minutes' notice
         602  piano-extra  refused   this makeup is already paid for
        9000  piano-1      expired   the credit from the lesson at 1540 wasn't spent before its expiry
        9001  piano-more   refused   no unexpired credit to pay for the makeup

        """,
    }
  })
}

test "a search keeps the log's order after a late batch" with scenarios {
  after_first_evening(() => {
    write_file("late", header + "cancel,bo,cello-0,50,50,9000")
    expect run_command("run --now 500 late").exit_code == 0
    expect run_command("search bo").stdout == """
       at  lesson       decision  reason
      101  piano-2      refused   cancelled 1439 minutes before the start at 1540; a credit needs 1440 minutes' notice
      400  cello-extra  refused   no unexpired credit to pay for the makeup
       50  cello-0      refused   cancelled 0 minutes before the start at 50; a credit needs 1440 minutes' notice

      """
  })
}

test "a search tells an unknown student from a missing log" with scenarios {
  after_first_evening(() => {
    expect run_command("search an")
      == CommandResult { exit_code: 1, stderr: "makeups: the log has nothing about an\n" }
    expect run_command("--log other search ann") == CommandResult {
      exit_code: 3,
      stderr: "makeups: couldn't read the log: other: no such file or folder\n",
    }
  })
}
