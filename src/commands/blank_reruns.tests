// A blank correction that the log has counts once, at its logged minute, and is named if skipped.
import server/scenarios { CommandResult, read_file, run_command, write_file }
import /src/events { Minute }
import /src/ledger { Entry }
import /src/logbook { Logbook }
import /src/main {
  after_first_evening, correction_in, first_balances, output_of, skip_advice, with_tool,
}
import /src/samples { Cells, Row, csv_of, evening_row, header, last_tick, noted }

fn saved_entries() -> List<Entry> {
  saved = read_file("makeups.jsonl") else panic("a run saved the log")
  Logbook.read(saved).records.filter_map(record => record.to_entry())
}

// The line that names a skipped correction, given a row that the log has for it.
fn skip_line(row: Cells) -> Text {
  at = row.at else panic("the log gives every time")
  "makeups: skipped the {row.event} for {row.student}, {row.lesson}, "
    + "which the log has from minute {at}; {skip_advice}"
}

test "a correction with a blank time counts once, however late it's rerun" with scenarios {
  // After each correction, a later row gives it something to do again.
  (correction, later, named) = each(
    (
      "refund,ann,piano-extra,,,,ill",
      "makeup,ann,piano-extra,700,,,",
      "refund for ann, piano-extra",
    ),
    (
      "revoke,ann,piano-1,,1540,,mistyped",
      "award,ann,piano-1,700,1540,8000,replaced",
      "revoke for ann, piano-1",
    ),
    (
      "award,bo,piano-2,,1540,9000,snow",
      "revoke,bo,piano-2,700,1540,,no snow",
      "award for bo, piano-2",
    ),
  )

  after_first_evening(() => {
    write_file("office", noted + correction)
    write_file("later", noted + later)
    expect output_of("run --now 600 office") != first_balances
    balances = output_of("run --now 700 later")
    saved = read_file("makeups.jsonl")

    write_file("respelled", noted + correction.replace("piano", "pi\u{ad}ano"))
    notice = "makeups: skipped the {named}, which the log has from minute 600; {skip_advice}\n"
    expect run_command("run --now 800 office respelled") == CommandResult {
      stdout: balances,
      stderr: "{notice}{notice}makeups: skipped 2 rows that the log already has\n",
    }

    expect read_file("makeups.jsonl") == saved
  })
}

test "a correction can be made again with another note, or with a typed time" with scenarios {
  again = each(
    "refund,ann,piano-extra,,,,ill again",
    "refund,ann,piano-extra,700,,,ill",
    "refund,ann,piano-extra,,,,ill\nrefund,ann,piano-extra,700,,,ill",
  )

  after_first_evening(() => {
    write_file("office", "{noted}refund,ann,piano-extra,,,,ill\nmakeup,ann,piano-extra,600,,,")
    expect output_of("run --now 600 office") == first_balances
    write_file("again", noted + again)
    expect output_of("run --now 700 again").lines()[1]
      == "ann            2      0        0        2"
  })
}

test "a refused blank correction is judged again at its first minute, until it succeeds"
    with scenarios {
  with_tool(() => {
    write_file("office", "{noted}refund,ann,m1,,,,ill")
    write_file("late", "{header}cancel,ann,p1,100,2000,9000\nmakeup,ann,m1,200,,")
    for arguments in ["500 office", "500 office", "600 office", "700 office late", "800 office"] {
      _ = output_of("run --now {arguments}")
    }

    expect output_of("search ann") == """
       at  lesson  decision  reason
      500  m1      refused   no earlier payment to refund; note: ill
      100  p1      granted   cancelled 1900 minutes before the start at 2000; the credit expires at 9000
      200  m1      spent     makeup paid by the credit from p1 at 2000, which was next to expire
      500  m1      refunded  the credit from p1 at 2000 is returned; note: ill

      """
  })
}

test "of several refusals, typed or not, the first in the log gives the minute" with scenarios {
  with_tool(() => {
    for at in [500, 400, 600] {
      write_file("typed", "{noted}refund,ann,m1,{at},,,ill")
      _ = output_of("run --now 600 typed")
    }

    // The booking at 500 is paid only if the refund takes its old place in the order.
    office = noted + """
      refund,ann,m1,,,,ill
      cancel,ann,p1,100,2000,9000,
      makeup,ann,m1,200,,,
      makeup,ann,m2,500,,,
      """
    write_file("office", office)
    expect run_command("run --now 700 office").stderr == """
      info: granted student="ann" lesson="p1" reason="enough_notice" at=100
      info: spent student="ann" lesson="m1" reason="earliest_expiry" at=200
      info: refunded student="ann" lesson="m1" reason="called_off" at=500
      info: spent student="ann" lesson="m2" reason="earliest_expiry" at=500

      """
  })
}

test "a refused blank revoke doesn't take its own replacement when it's run again" with scenarios {
  with_tool(() => {
    write_file("office", "{noted}revoke,ann,p1,,1540,,mistyped\naward,ann,p1,,1540,8000,shortened")
    for now in [600, 700] {
      expect output_of("run --now {now} office").lines()[1..]
        == ["ann            1      0        0        1"]
    }
  })
}

test "a refused blank correction doesn't undo later work when it's run again" with scenarios {
  // The last row of each is refused, and the later one gives it something to do.
  (office, later) = each(
    (
      "refund,ann,piano-extra,,,,parent rang\nrefund,ann,piano-extra,,,,teacher ill",
      "makeup,ann,piano-extra,650,,,",
    ),
    ("award,ann,piano-1,,1540,9000,agreed", "revoke,ann,piano-1,650,1540,,wrong student"),
    ("revoke,bo,piano-2,,1540,,mistyped", "award,bo,piano-2,650,1540,9000,snow"),
  )

  after_first_evening(() => {
    write_file("office", noted + office)
    write_file("later", noted + later)
    _ = output_of("run --now 600 office")
    balances = output_of("run --now 650 later")
    saved = read_file("makeups.jsonl")
    expect output_of("run --now 700 office") == balances
    expect read_file("makeups.jsonl") == saved
  })
}

test "late batches complete a rerun's refused corrections, and it undoes nothing newer"
    with scenarios {
  with_tool(() => {
    office = noted + """
      revoke,ann,p1,,1540,,mistyped
      award,ann,p1,,1540,8000,shortened
      refund,bo,m1,,4000,,teacher ill
      refund,bo,m1,,4000,,parent rang
      refund,bo,m2,,,,called off
      award,cy,c3,,2000,9000,agreed
      """
    teacher = noted + """
      cancel,bo,c1,100,2000,8000,
      cancel,bo,c2,110,3000,9000,
      makeup,bo,m1,200,4000,,
      cancel,cy,c3,100,2000,9000,
      """
    write_file("office.csv", office)
    write_file("cello.csv", teacher)
    expect output_of("run --now 600 office.csv cello.csv") == """
      student  granted  spent  expired  balance
      ann            1      0        0        1
      bo             2      0        0        2
      cy             1      0        0        1

      """

    write_file("piano.csv", "{noted}cancel,ann,p1,100,1540,9000,\nmakeup,bo,m2,599,,,\n")
    write_file("next.csv", "{noted}makeup,bo,m1,650,4000,,\nrevoke,cy,c3,,2000,,wrong student\n")
    result = run_command("run --now 700 office.csv piano.csv next.csv")
    expect result.exit_code == 0
    expect result.stderr.contains(
      "skipped the revoke for ann, p1, which the log has from minute 600"
    )
    expect result.stdout == """
      student  granted  spent  expired  balance
      ann            1      0        0        1
      bo             2      1        0        1
      cy             0      0        0        0

      """

    expect output_of("search bo") == """
       at  lesson  decision  reason
      100  c1      granted   cancelled 1900 minutes before the start at 2000; the credit expires at 8000
      110  c2      granted   cancelled 2890 minutes before the start at 3000; the credit expires at 9000
      200  m1      spent     makeup paid by the credit from c1 at 2000, which was next to expire
      600  m1      refunded  the credit from c1 at 2000 is returned; note: parent rang
      600  m1      refused   no earlier payment to refund; note: teacher ill
      600  m2      refused   no earlier payment to refund; note: called off
      599  m2      spent     makeup paid by the credit from c2 at 3000, which was next to expire
      600  m2      refunded  the credit from c2 at 3000 is returned; note: called off
      650  m1      spent     makeup paid by the credit from c1 at 2000, which was next to expire

      """
  })
}

// A correction only reverses what's dated before it, so then it can't reverse later work.
test "however it's rerun, a blank correction is never logged later than its first run" (
  evenings: [List<Row>; 3],
) with scenarios {
  with_tool(() => {
    var first_runs = Map<Cells, Minute>()
    turns = [0, 1, 0, 2, 1, 0]
    last_now = last_tick + turns.size - 1
    for turn, evening in turns {
      now = last_tick + turn
      rows = evenings[evening].map(row => evening_row(row, is_blank: true, good_until: last_now))
      for row in rows { _ = first_runs.get_or_insert(row, now) }
      write_file("office", csv_of(rows))
      _ = output_of("run --now {now} office")
    }

    for row in saved_entries().filter_map(correction_in) {
      expect row.at == first_runs[row.without_time()]
    }
  })
}

test "the skipped half of a replacement is named" with scenarios {
  with_tool(() => {
    snow = "award,ann,p1,,1540,9000,snow"
    write_file("snow", noted + snow)
    write_file("replace", "{noted}revoke,ann,p1,,1540,,mistyped\naward,ann,p1,,1540,8000,shortened")
    write_file("back", "{noted}revoke,ann,p1,,1540,,going back\n{snow}")
    _ = output_of("run --now 500 snow")
    _ = output_of("run --now 600 replace")
    result = run_command("run --now 700 back")
    expect result.exit_code == 0 and result.stderr == """
      info: revoked student="ann" lesson="p1" reason="taken_back" at=700
      makeups: skipped the award for ann, p1, which the log has from minute 500; {skip_advice}
      makeups: skipped 1 row that the log already has

      """
  })
}

test "over four evenings, an award is replaced, skipped, and made afresh with another expiry"
    with scenarios {
  with_tool(() => {
    first = noted + """
      cancel,bo,p2,100,1540,9500,
      makeup,bo,m1,200,,,
      refund,bo,m1,,,,teacher ill
      cancel,cy,p3,100,1540,9500,
      award,cy,p3,,1540,8500,agreed
      """
    second = noted + """
      revoke,ann,p1,,1540,,mistyped
      award,ann,p1,,1540,8000,shortened
      makeup,bo,m1,550,,,
      refund,bo,m1,,,,teacher\u{a0}ill
      """
    write_file("snow", "{noted}award,ann,p1,,1540,9000,snow\n")
    write_file("first", first)
    write_file("second", second)
    write_file("back", "{noted}revoke,ann,p1,,1540,,going back\n")
    write_file("last", "{noted}award,ann,p1,,1540,9900,snow\n")
    expect output_of("run --now 500 snow first") == """
      student  granted  spent  expired  balance
      ann            1      0        0        1
      bo             1      0        0        1
      cy             1      0        0        1

      """

    evenings = [
      ("600 second", 1, "refund for bo, m1"),
      ("700 back snow", 0, "award for ann, p1"),
      ("9000 snow first last", 1, "award for cy, p3"),
    ]
    for (arguments, credits, named) in evenings {
      result = run_command("run --now {arguments}")
      expect result.exit_code == 0
      expect result.stderr.contains(
        "skipped the {named}, which the log has from minute 500; {skip_advice}"
      )
      expect result.stdout == """
        student  granted  spent  expired  balance
        ann            {credits}      0        0        {credits}
        bo             1      1        0        0
        cy             1      0        0        1

        """
    }
  })
}

test "a run names just the blank corrections that it skips for an earlier run's sake" (
  evenings: [List<(Row, Bool)>; 2],
) with scenarios {
  with_tool(() => {
    var before = List<Entry>()
    turns = [0, 1, 0, 1]
    last_now = last_tick + turns.size - 1
    for turn, evening in turns {
      rows = evenings[evening].map(((row, is_blank)) => evening_row(row, is_blank, last_now))
      write_file("office", csv_of(rows))
      result = run_command("run --now {last_tick + turn} office")
      after = saved_entries()
      added = after[before.size..].filter_map(correction_in)
      successes_first = before.sorted_by(it => it.decision.is_refusal()).filter_map(correction_in)
      var expected = List<Text>()
      for blank in rows.filter(row => row.at is none) {
        logged = successes_first.first_where(row => row.without_time() == blank) else continue
        if not added.has(logged) { expected.push(skip_line(logged)) }
      }

      named = result.stderr.lines().filter(line => line.starts_with("makeups: skipped the "))
      expect result.exit_code == 0 and named.sorted().join("\n") == expected.sorted().join("\n")
      before = after
    }
  })
}
