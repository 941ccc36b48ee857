// These tests run the real main on a simulated machine.
import server/scenarios { CommandResult, run_command, write_file }

const header = "event,student,lesson,at,starts,expires\n"

// Ann's makeup with one teacher is paid by a cancellation with the other.
const piano = header + """
  cancel,ann,piano-1,100,1540,9000
  cancel,bo,piano-2,101,1540,9000
  makeup,ann,piano-extra,300,,
  """

const cello = header + """
  cancel,ann,cello-1,200,3000,5000
  makeup,bo,cello-extra,400,,
  """

const first_balances = """
  student  granted  spent  expired  balance
  ann            2      1        0        1
  bo             0      0        0        0

  """

fn with_tool(scene: fn()) {
  scenarios.run(main, autostart: false, files: [("piano", piano), ("cello", cello)], scene)
}

test "a run merges the batches, whichever is named first" with scenarios {
  batches = each("piano cello", "cello piano")
  with_tool(() => {
    expect run_command("run --now 500 {batches}") == CommandResult {
      stdout: first_balances,
      stderr: """
        info: granted student="ann" lesson="piano-1" reason="enough_notice" at=100
        warn: refused student="bo" lesson="piano-2" reason="short_notice" at=101
        info: granted student="ann" lesson="cello-1" reason="enough_notice" at=200
        info: spent student="ann" lesson="piano-extra" reason="earliest_expiry" at=300
        warn: refused student="bo" lesson="cello-extra" reason="no_credit" at=400

        """,
    }
  })
}

test "every bad batch is reported, and no balances are printed" with scenarios {
  with_tool(() => {
    write_file("latin", [u8(0xe9)])
    expect run_command("run --now 350 piano cello missing latin") == CommandResult {
      exit_code: 2,
      stderr: """
        makeups: cello:3: at is later than --now
        makeups: missing: no such file or folder
        makeups: latin: it isn't UTF-8 text

        """,
    }
  })
}

test "a wrong command line is refused" with scenarios {
  arguments = each("", "run piano", "run --now 500", "run --now=-1 piano", "run --now 1.5 piano")
  with_tool(() => {
    expect run_command(arguments) is CommandResult { exit_code: 2, stdout: "", .. }
  })
}
