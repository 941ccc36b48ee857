// Which problems stop a run, and which of them are reported.
import server/scenarios { CommandResult, read_file, run_command, write_file }
import /src/main { after_first_evening, output_of, skip_advice, with_tool }
import /src/samples { Cells, Row, csv_of, evening_row, header, last_tick, noted }

test "every bad batch is reported, and nothing is saved" with scenarios {
  with_tool(() => {
    write_file("latin", [u8(0xe9)])
    expect run_command("run --now 350 piano cello missing latin") == CommandResult {
      exit_code: 2,
      stderr: """
        makeups: cello:3: at is later than --now
        makeups: missing: no such file or folder
        makeups: latin: it isn't UTF-8 text

        """,
    }

    expect read_file("makeups.jsonl") is none
  })
}

test "a bad batch is reported even if the log is damaged" with scenarios {
  with_tool(() => {
    expect run_command("--log piano run --now 350 cello")
      == CommandResult { exit_code: 2, stderr: "makeups: cello:3: at is later than --now\n" }
  })
}

test "a damaged log is reported in place of a bad row below an expired blank award" with scenarios {
  (award, bad_row) = ("award,ann,p2,,1540,9000,ice\n", "makeup,,m3,700,,,\n")
  torn = """
    \{"student":"ann","lesson":"m1","at":1,"decision":"refused","reason":"no_credit"}
    \{"student":"ann","les
    """
  with_tool(() => {
    write_file("makeups.jsonl", torn)
    write_file("a.csv", noted + bad_row + award)
    expect run_command("run --now 9000 a.csv")
      == CommandResult { exit_code: 2, stderr: "makeups: a.csv:2: student is empty\n" }

    write_file("b.csv", noted + award + bad_row)
    expect run_command("run --now 9000 b.csv") == CommandResult {
      exit_code: 3,
      stderr: "makeups: makeups.jsonl:2: damaged log: the line has no end\n",
    }
  })
}

test "a stray quote in the header stops the run" with scenarios {
  with_tool(() => {
    rows = "cancel,ann,p1,100,1540,9000,\"\ncancel,bo,p2,100,1540,9000,\n"
    write_file("a.csv", "{header.trim()},\"\n{rows}")
    expect run_command("run --now 600 a.csv") == CommandResult {
      exit_code: 2,
      stderr: "makeups: a.csv:1: a cell has a line break; look for a stray quote\n",
    }
  })
}

test "a correction in a batch with no note column stops the run" with scenarios {
  with_tool(() => {
    write_file("a.csv", "{header}cancel,ann,p1,101,1540,9000\naward,ann,p1,500,1540,9000\n")
    expect run_command("run --now 1000 a.csv") == CommandResult {
      exit_code: 2,
      stderr: "makeups: a.csv:3: a correction needs a column called note\n",
    }

    expect read_file("makeups.jsonl") is none
  })
}

test "ditto marks stop the run, at the line where their row begins" with scenarios {
  with_tool(() => {
    rows = noted + """
      cancel,cy,p3,100,1540,9000,snow
      cancel,ann,p1,100,1540,9000,"
      cancel,bo,p2,100,1540,9000,"

      """
    write_file("a.csv", rows)
    expect run_command("run --now 600 a.csv") == CommandResult {
      exit_code: 2,
      stderr: "makeups: a.csv:3: a cell has a line break; look for a stray quote\n",
    }

    expect read_file("makeups.jsonl") is none
  })
}

test "a blank time stops the run on a cancellation, or an award that has expired" with scenarios {
  (rows, problem) = each(
    (
      "{header}expire,ann,,,,\ncancel,ann,p1,,5000,9000\n",
      "at must be a whole number of minutes, from 0 up",
    ),
    (
      "{noted}award,ann,p1,,500,601,snow\naward,bo,p2,,500,600,snow\n",
      "expires must be later than at",
    ),
  )

  with_tool(() => {
    write_file("a.csv", rows)
    expect run_command("run --now 600 a.csv")
      == CommandResult { exit_code: 2, stderr: "makeups: a.csv:3: {problem}\n" }
    expect read_file("makeups.jsonl") is none
  })
}

test "a blank award that the log has is skipped, even once its expiry has come" with scenarios {
  // Bo's award is made, and Ann's is refused.
  (award, named) = each(
    ("award,bo,piano-2,,1540,9000,snow", "bo, piano-2"),
    ("award,ann,piano-1,,1540,9000,snow", "ann, piano-1"),
  )

  now = each(9000, 9001)
  after_first_evening(() => {
    write_file("office", noted + award)
    _ = output_of("run --now 500 office")
    saved = read_file("makeups.jsonl")
    expect run_command("run --now {now} office") == CommandResult {
      stdout: output_of("balances --now {now}"),
      stderr: """
        makeups: skipped the award for {named}, which the log has from minute 500; {skip_advice}
        makeups: skipped 1 row that the log already has

        """,
    }

    expect read_file("makeups.jsonl") == saved
  })
}

test "a refused blank award can still be made at its first minute, after its expiry"
    with scenarios {
  after_first_evening(() => {
    write_file("office", "{noted}award,ann,piano-1,,1540,8000,shortened")
    write_file("late", "{noted}revoke,ann,piano-1,550,1540,,mistyped")
    _ = output_of("run --now 600 office")
    expect run_command("run --now 8000 office late").stderr == """
      info: revoked student="ann" lesson="piano-1" reason="taken_back" at=550
      info: granted student="ann" lesson="piano-1" reason="awarded" at=600

      """
  })
}

test "each batch's first bad row is reported, among old awards that the log has" with scenarios {
  with_tool(() => {
    (known, unknown) = ("award,ann,p1,,1540,9000,snow", "award,ann,p1,,1540,9000,ice")
    write_file("snow", noted + known)
    _ = output_of("run --now 500 snow")
    saved = read_file("makeups.jsonl")

    write_file("one", "{noted}{known}\n{unknown}\nmakeup,,m,1,,,")
    write_file("two", "{noted}{known}\nmakeup,,m,1,,,\n{unknown}")
    write_file("typed", "{noted}award,ann,p1,9000,1540,9000,snow")
    expect run_command("run --now 9000 one snow two typed missing") == CommandResult {
      exit_code: 2,
      stderr: """
        makeups: one:3: expires must be later than at
        makeups: two:3: student is empty
        makeups: typed:2: expires must be later than at
        makeups: missing: no such file or folder

        """,
    }

    expect read_file("makeups.jsonl") == saved
  })
}

test "a batch that has been run is never bad, and a new blank award has to expire after --now" (
  evenings: [List<Row>; 2],
  delay: samples.Lifetime,
) with scenarios {
  with_tool(() => {
    var rows_run = Set<Cells>()
    for turn, evening in [0, 1, 0, 1] {
      now = last_tick + turn * delay

      // Every award is good on the first evening, and may have expired by a later one.
      rows = evenings[evening].map(row => evening_row(row, is_blank: true, good_until: last_tick))
      first_bad = rows.find_where(row => {
        row.event == "award" and row.expires is some(time) and time <= now and not rows_run.has(row)
      })

      saved = read_file("makeups.jsonl")
      write_file("office", csv_of(rows))
      result = run_command("run --now {now} office")
      if first_bad is some(index) {
        stderr = "makeups: office:{index + 2}: expires must be later than at\n"
        expect result == CommandResult { exit_code: 2, stderr }
        expect read_file("makeups.jsonl") == saved
      } else {
        expect result.exit_code == 0
        rows_run.extend(rows)
      }
    }
  })
}

test "a spreadsheet's batch is accepted, and a later one that's bad leaves its balances alone"
    with scenarios {
  with_tool(() => {
    spreadsheet = "\u{feff}Student,Event,Lesson,At,Starts,Expires,\"Room\r\nnumber\"\r\n"
      + "Jos\u{e9},cancel,p1,100,1540,9000,4\r\n,,,,,,\r\n"
      + "ann,cancel,p2,101,1540,9000,4\r\nann,cancel,p3,110,3000,9001,4\r\n"
    write_file("piano.csv", spreadsheet)
    write_file("office.csv", "{noted}makeup,Jose\u{301},m1,300,,,\naward,ann,p2,,1540,9000,snow\n")
    first = run_command("--log office.jsonl run --now 500 office.csv piano.csv")
    expect first.exit_code == 0 and first.stderr.contains("started a new log in office.jsonl")
    expect first.stdout == """
      student  granted  spent  expired  balance
      Jos\u{e9}           1      1        0        0
      ann            2      0        0        2

      """

    next = noted + """
      makeup,ann,m2,600,,,
      award,ann,p2,,1540,9000,snow
      award,ann,p2,,1540,9000,ice
      makeup,,m3,700,,,
      """
    write_file("next.csv", next)
    expect run_command("--log office.jsonl run --now 9000 office.csv next.csv") == CommandResult {
      exit_code: 2,
      stderr: "makeups: next.csv:4: expires must be later than at\n",
    }

    expect output_of("--log office.jsonl balances --now 9000") == """
      student  granted  spent  expired  balance
      Jos\u{e9}           1      1        0        0
      ann            2      0        1        1

      """

    expect run_command("--log office.jsonl balances --now 499") == CommandResult {
      exit_code: 2,
      stderr: "makeups: --now is earlier than the log, which goes up to minute 500\n",
    }

    expect run_command("--log office.jsonl search Ann")
      == CommandResult { exit_code: 1, stderr: "makeups: the log has nothing about Ann\n" }
  })
}
