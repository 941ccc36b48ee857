// Batches that come late, or are run again.
import server/scenarios { CommandResult, read_file, run_command, write_file }
import /src/main { after_first_evening, first_balances, with_tool }
import /src/samples { header }

test "a batch that's run again changes nothing" with scenarios {
  after_first_evening(() => {
    before = read_file("makeups.jsonl")
    expect run_command("run --now 500 cello piano") == CommandResult {
      stdout: first_balances,
      stderr: "makeups: skipped 5 rows that the log already has\n",
    }

    expect read_file("makeups.jsonl") == before
  })
}

test "a refused booking is paid when it's run again after a late cancellation" with scenarios {
  with_tool(() => {
    write_file("booking", "{header}makeup,ann,m1,300,,")
    write_file("late", "{header}cancel,ann,p1,100,2000,9000")
    expect run_command("run --now 500 booking").exit_code == 0

    // Nothing is judged again unless its row is run.
    expect run_command("run --now 600 late").stdout.lines()[1..]
      == ["ann            1      0        0        1"]
    again = run_command("run --now 600 booking")
    expect again.stdout.lines()[1..] == ["ann            1      1        0        0"]
    expect again.stderr == """
      info: spent student="ann" lesson="m1" reason="earliest_expiry" at=300

      """
  })
}

test "an older log's refusals are judged again, each at its own time" with scenarios {
  log = """
    \{"student":"ann","lesson":"piano","at":50,"decision":"granted","reason":"enough_notice","starts":2000,"expires":400}
    \{"student":"ann","lesson":"m0","at":60,"decision":"spent","reason":"earliest_expiry","credit":"piano"}
    \{"student":"ann","lesson":"piano","at":70,"decision":"refused","reason":"already_credited","starts":12080,"expires":20000}
    \{"student":"bo","lesson":"m1","at":99,"decision":"refused","reason":"no_credit"}
    \{"student":"bo","lesson":"viola","at":101,"decision":"refused","reason":"short_notice","starts":1540,"expires":9000}
    \{"student":"ann","lesson":"m1","at":300,"decision":"refused","reason":"no_credit"}
    \{"student":"ann","lesson":"m2","at":310,"decision":"refused","reason":"no_credit"}
    \{"student":"ann","lesson":"m3","at":320,"decision":"refused","reason":"no_credit"}

    """
  with_tool(() => {
    monday = header + """
      cancel,ann,piano,50,2000,400
      makeup,ann,m0,60,,
      cancel,ann,piano,70,12080,20000
      makeup,ann,m1,300,,
      makeup,ann,m2,310,,
      makeup,ann,m3,320,,
      cancel,bo,viola,101,1540,9000
      makeup,bo,m1,99,,
      """
    write_file("makeups.jsonl", log)
    write_file("monday", monday)
    write_file("late", "{header}cancel,ann,cello,310,3000,9000\ncancel,bo,flute,100,3000,9000")
    balances = """
      student  granted  spent  expired  balance
      ann            3      3        0        0
      bo             1      0        0        1

      """
    expect run_command("run --now 2000 monday late").stdout == balances
    saved = read_file("makeups.jsonl") else panic("the run saved a log")
    expect saved.starts_with(log)

    expect run_command("run --now 2000 late monday") == CommandResult {
      stdout: balances,
      stderr: "makeups: skipped 10 rows that the log already has\n",
    }

    expect read_file("makeups.jsonl") == saved
    expect run_command("search ann").stdout == """
       at  lesson  decision  reason
       50  piano   granted   cancelled 1950 minutes before the start at 2000; the credit expires at 400
       60  m0      spent     makeup paid by the credit from piano, which was next to expire
       70  piano   refused   this lesson has already earned a credit
      300  m1      refused   no unexpired credit to pay for the makeup
      310  m2      refused   no unexpired credit to pay for the makeup
      320  m3      refused   no unexpired credit to pay for the makeup
       70  piano   granted   cancelled 12010 minutes before the start at 12080; the credit expires at 20000
      300  m1      spent     makeup paid by the credit from piano at 12080, which was next to expire
      310  cello   granted   cancelled 2690 minutes before the start at 3000; the credit expires at 9000
      310  m2      spent     makeup paid by the credit from cello at 3000, which was next to expire

      """
  })
}

test "a booking that was made in time spends a credit that has since been written off"
    with scenarios {
  log = """
    \{"student":"ann","lesson":"p1","at":100,"decision":"granted","reason":"enough_notice","starts":2000,"expires":9000}
    \{"student":"ann","lesson":"p2","at":110,"decision":"granted","reason":"enough_notice","starts":3000,"expires":9000}
    \{"student":"ann","lesson":"p3","at":120,"decision":"granted","reason":"enough_notice","starts":4000,"expires":20000}
    \{"student":"ann","lesson":"p1","at":9000,"decision":"expired","reason":"overdue"}
    \{"student":"ann","lesson":"p2","at":9000,"decision":"expired","reason":"overdue"}

    """
  with_tool(() => {
    late = header + """
      makeup,ann,m1,8999,,
      makeup,ann,m2,9000,,
      makeup,ann,m3,9001,,
      expire,ann,,9400,,
      """
    write_file("makeups.jsonl", log)
    write_file("late", late)
    expect run_command("run --now 9500 late").stdout.lines()[1..]
      == ["ann            3      2        1        0"]
    expect run_command("search ann").stdout == """
        at  lesson  decision  reason
       100  p1      granted   cancelled 1900 minutes before the start at 2000; the credit expires at 9000
       110  p2      granted   cancelled 2890 minutes before the start at 3000; the credit expires at 9000
       120  p3      granted   cancelled 3880 minutes before the start at 4000; the credit expires at 20000
      9000  p1      expired   the credit wasn't spent before its expiry
      9000  p2      expired   the credit wasn't spent before its expiry
      8999  m1      spent     makeup paid by the credit from p1 at 2000; booked in time, so its write-off is undone
      9000  m2      spent     makeup paid by the credit from p3 at 4000, which was next to expire
      9001  m3      refused   no unexpired credit to pay for the makeup

      """
  })
}
