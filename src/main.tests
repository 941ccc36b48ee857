// These tests run the real main on a simulated machine.
import server/scenarios {
  CommandResult, check_all_or_nothing, check_concurrent, read_file, run_command, write_file,
}

const header = "event,student,lesson,at,starts,expires\n"

// Ann's makeup with one teacher is paid by a cancellation with the other.
const piano = header + """
  cancel,ann,piano-1,100,1540,9000
  cancel,bo,piano-2,101,1540,9000
  makeup,ann,piano-extra,300,,
  """

const cello = header + """
  cancel,ann,cello-1,200,3000,5000
  makeup,bo,cello-extra,400,,
  """

const first_balances = """
  student  granted  spent  expired  balance
  ann            2      1        0        1
  bo             0      0        0        0

  """

fn with_tool(scene: fn()) {
  scenarios.run(main, autostart: false, files: [("piano", piano), ("cello", cello)], scene)
}

test "a run merges the batches, whichever is named first" with scenarios {
  batches = each("piano cello", "cello piano")
  with_tool(() => {
    expect run_command("run --now 500 {batches}") == CommandResult {
      stdout: first_balances,
      stderr: """
        makeups: started a new log in makeups.jsonl
        info: granted student="ann" lesson="piano-1" reason="enough_notice" at=100
        warn: refused student="bo" lesson="piano-2" reason="short_notice" at=101
        info: granted student="ann" lesson="cello-1" reason="enough_notice" at=200
        info: spent student="ann" lesson="piano-extra" reason="earliest_expiry" at=300
        warn: refused student="bo" lesson="cello-extra" reason="no_credit" at=400

        """,
    }
  })
}

test "every bad batch is reported, and nothing is saved" with scenarios {
  with_tool(() => {
    write_file("latin", [u8(0xe9)])
    expect run_command("run --now 350 piano cello missing latin") == CommandResult {
      exit_code: 2,
      stderr: """
        makeups: cello:3: at is later than --now
        makeups: missing: no such file or folder
        makeups: latin: it isn't UTF-8 text

        """,
    }

    expect read_file("makeups.jsonl") is none
  })
}

test "a wrong command line is refused" with scenarios {
  arguments = each("", "run piano", "run --now 500", "run --now=-1 piano", "run --now 1.5 piano")
  with_tool(() => {
    expect run_command(arguments) is CommandResult { exit_code: 2, stdout: "", .. }
  })
}

// Runs the first evening, and then the scene.
fn after_first_evening(scene: fn()) {
  with_tool(() => {
    expect run_command("run --now 500 piano cello").stdout == first_balances
    scene()
  })
}

test "a credit carries over to another evening" with scenarios {
  after_first_evening(() => {
    write_file("next", header + "makeup,ann,piano-more,8999,,")
    expect run_command("run --now 9500 next").stdout.lines()[1]
      == "ann            2      2        0        0"
  })
}

test "a batch that's run again changes nothing" with scenarios {
  after_first_evening(() => {
    before = read_file("makeups.jsonl")
    expect run_command("run --now 500 cello piano") == CommandResult {
      stdout: first_balances,
      stderr: "makeups: skipped 5 rows that the log already has\n",
    }

    expect read_file("makeups.jsonl") == before
  })
}

test "a mistyped --now is refused if it's early, and loses no credit if it's late" with scenarios {
  after_first_evening(() => {
    expect run_command("run --now 399 piano") == CommandResult {
      exit_code: 2,
      stderr: "makeups: --now is earlier than the log, which goes up to minute 400\n",
    }

    expect run_command("run --now 9223372036854775807 piano").exit_code == 0
    expect run_command("run --now 400 piano").stdout == first_balances
  })
}

test "a file that isn't a log is left alone" with scenarios {
  with_tool(() => {
    result = run_command("--log cello run --now 500 piano")
    expect result.exit_code == 3 and result.stderr.starts_with("makeups: cello:1: damaged log: ")
    expect read_file("cello") == cello
  })
}

test "two runs at once can't spend the same credit" with scenarios {
  after_first_evening(() => {
    write_file("one", header + "makeup,ann,one,600,,")
    write_file("two", header + "makeup,ann,two,600,,")
    check_concurrent("run --now 700 one", "run --now 700 two")
  })
}

test "whatever fails, the first run is saved whole or not at all" with scenarios {
  with_tool(() => check_all_or_nothing("run --now 500 piano cello"))
}

test "whatever fails, a later run is saved whole or not at all" with scenarios {
  after_first_evening(() => {
    write_file("next", header + "makeup,ann,one,600,,\ncancel,bo,two,650,3000,4000")
    check_all_or_nothing("run --now 700 next")
  })
}
