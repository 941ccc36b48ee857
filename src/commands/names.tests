// When two names, lessons or notes are the same.
import server/scenarios { CommandResult, read_file, run_command, write_file }
import /src/main { after_first_evening, first_balances, output_of, with_tool }
import /src/samples {
  Cells, Row, cells_of, csv_of, evening_row, event_of, header, last_tick, noted,
}

// Ways to write the end of a name that all look alike.
table Spelling | ending: Str {
  usual        | " L\u{1ec7}"
  loose_accent | " L\u{ea}\u{323}"
  two_accents  | " Le\u{302}\u{323}"
  no_break     | "\u{a0}L\u{1ec7}"
  narrow_space | "\u{202f}L\u{1ec7}"
  soft_hyphen  | " L\u{ad}\u{1ec7}"
  zero_width   | " L\u{1ec7} \u{200b}"
  marked       | " \u{feff}Le\u{2060}\u{323}\u{302}"
}

fn with_names_spelled(take row: Cells, student: Spelling, lesson: Spelling) -> Cells {
  row.student.add(student.ending)
  if not row.lesson.is_empty() { row.lesson.add(lesson.ending) }
  row
}

fn with_note_spelled(take row: Cells, note: Spelling) -> Cells {
  if not row.note.is_empty() { row.note.add(note.ending) }
  row
}

// What the office sees when it runs a command on that log.
fn seen(log: Str, command: Str) -> (Int, Text) {
  result = run_command("--log {log} {command}")
  var text = "{result.stdout}"
  for spelling in Spelling.all { text = text.replace(spelling.ending, Spelling.usual.ending) }

  // Invisible characters don't count, so the columns may be padded differently.
  (result.exit_code, text.lines().map(line => line.words().list().join(" ")).join("\n"))
}

test "names keep their case, and lose the spaces around them" with scenarios {
  after_first_evening(() => {
    write_file(
      "next",
      header + """
        makeup, Ann ,solo,600,,
        cancel,Ann,Solo,601,3000,9000
        cancel,Ann, solo ,602,3000,8000
        """,
    )
    expect run_command("run --now 700 next").stdout == """
      student  granted  spent  expired  balance
      Ann            2      0        0        2
      ann            2      1        0        1
      bo             0      0        0        0

      """
    history = """
       at  lesson  decision  reason
      600  solo    refused   no unexpired credit to pay for the makeup
      601  Solo    granted   cancelled 2399 minutes before the start at 3000; the credit expires at 9000
      602  solo    granted   cancelled 2398 minutes before the start at 3000; the credit expires at 8000

      """
    expect run_command("search Ann") == CommandResult { stdout: history }
    expect run_command("search '\u{a0}Ann '") == CommandResult { stdout: history }
    expect not run_command("search ann").stdout.contains("solo")
    expect run_command("search ANN")
      == CommandResult { exit_code: 1, stderr: "makeups: the log has nothing about ANN\n" }
  })
}

test "a name is the same however its accents, spaces and invisible characters are written"
    with scenarios {
  name = "Jos\u{e9} Li"
  respelled = each("Jose\u{301} Li", "Jos\u{e9}\u{a0}Li", "Jos\u{e9} Li\u{200b}")
  with_tool(() => {
    write_file("one", "{header}cancel,{name},a,1,2000,9000")
    write_file("two", "{header}makeup,{respelled},m,2,,")
    expect run_command("run --now 2 one two").stdout.lines()[1..]
      == ["{name}        1      1        0        0"]
    expect run_command("search '{respelled}'").stdout.lines().size == 3
  })
}

test "a name keeps its earliest spelling, whichever batch is named first" with scenarios {
  batches = each("one two", "two one")
  with_tool(() => {
    write_file("one", "{header}cancel,Zo\u{eb},\u{e9}tude,2,2000,9000")
    write_file("two", "{header}cancel,Zoe\u{308},e\u{301}tude,1,2000,9000")
    expect run_command("run --now 2 {batches}").stderr == """
      makeups: started a new log in makeups.jsonl
      info: granted student="Zoe\u{308}" lesson="e\u{301}tude" reason="enough_notice" at=1
      warn: refused student="Zoe\u{308}" lesson="e\u{301}tude" reason="already_credited" at=2

      """
  })
}

test "a refused row keeps its spelling, so it isn't logged again" with scenarios {
  log = """
    \{"student":"ann","lesson":"\u{e9}tude","at":100,"decision":"refused","reason":"short_notice","starts":200,"expires":9000}

    """
  with_tool(() => {
    write_file("makeups.jsonl", log)
    write_file(
      "again",
      "{header}cancel,ann,\u{e9}tude,100,200,9000\ncancel,ann,e\u{301}tude,50,3000,9000",
    )
    result = run_command("run --now 500 again")
    expect result.stdout.lines()[1..] == ["ann            1      0        0        1"]
    expect result.stderr == """
      info: granted student="ann" lesson="\u{e9}tude" reason="enough_notice" at=50
      makeups: skipped 1 row that the log already has

      """
  })
}

test "an older log that spells a name in two ways keeps both, and a search finds both"
    with scenarios {
  grant = `"lesson":"a","at":1,"decision":"granted","reason":"enough_notice","starts":2000`
  log = """
    \{"student":"Zoe\u{308}",{grant},"expires":9000}
    \{"student":"Zo\u{eb}",{grant},"expires":8000}

    """
  with_tool(() => {
    write_file("makeups.jsonl", log)
    write_file("again", "{header}cancel,Zoe\u{308},a,1,2000,9000\ncancel,Zo\u{eb},a,1,2000,8000")
    expect run_command("run --now 2 again").exit_code == 0
    expect read_file("makeups.jsonl") == log

    write_file("next", "{header}makeup,Zo\u{eb}\u{200b},m,2,,")
    expect run_command("run --now 2 next").stdout.lines()[1..] == [
      "Zoe\u{308}            1      1        0        0",
      "Zo\u{eb}            1      0        0        1",
    ]

    expect run_command("search Zo\u{eb}").stdout.lines().size == 4
  })
}

test "how a name is spelled never changes a balance or a search" (
  evenings: [List<(Row, Spelling, Spelling)>; 2],
  asked: Spelling,
) with scenarios {
  with_tool(() => {
    for rows in evenings {
      var mixed = List<Cells>(), usual = List<Cells>()
      for (drawn, student, lesson) in rows {
        row = cells_of(event_of(drawn))
        mixed.push(with_names_spelled(row, student, lesson))
        usual.push(with_names_spelled(row, :usual, :usual))
      }

      write_file("mixed", csv_of(mixed))
      write_file("usual", csv_of(usual))
      balances = seen("usual.log", "run --now {last_tick} usual")
      expect balances.0 == 0 and seen("mixed.log", "run --now {last_tick} mixed") == balances

      saved = read_file("mixed.log")
      expect seen("mixed.log", "run --now {last_tick} mixed usual") == balances
      expect read_file("mixed.log") == saved
    }

    expect seen("mixed.log", "search 'ann{asked.ending}'")
      == seen("usual.log", "search 'ann{Spelling.usual.ending}'")
  })
}

test "two teachers' lessons with one name each earn a credit" with scenarios {
  with_tool(() => {
    write_file("one", "{header}cancel,ann,week1,100,2000,9000")
    write_file("two", "{header}cancel,ann,week1,150,3000,9000")
    expect run_command("run --now 500 one two").stdout.lines()[1..]
      == ["ann            2      0        0        2"]
  })
}

test "lessons and makeups that share a name are told apart by their starts" with scenarios {
  with_tool(() => {
    one = header + """
      cancel,ann,week1,100,2000,9000
      cancel,ann,week1,160,2000,9500
      makeup,ann,extra,300,5000,
      makeup,ann,extra,310,5000,
      expire,ann,,9000,,
      """
    two = header + """
      cancel,ann,week1,150,3000,8000
      cancel,ann,week1,170,4000,7000
      cancel,ann,week1,180,1619,9000
      makeup,ann,extra,320,,
      makeup,ann,extra,330,,
      """
    write_file("one", one)
    write_file("two", two)
    expect run_command("run --now 9000 one two").stdout.lines()[1..]
      == ["ann            3      2        1        0"]
    expect run_command("search ann").stdout == """
        at  lesson  decision  reason
       100  week1   granted   cancelled 1900 minutes before the start at 2000; the credit expires at 9000
       150  week1   granted   cancelled 2850 minutes before the start at 3000; the credit expires at 8000
       160  week1   refused   this lesson has already earned a credit
       170  week1   granted   cancelled 3830 minutes before the start at 4000; the credit expires at 7000
       180  week1   refused   cancelled 1439 minutes before the start at 1619; a credit needs 1440 minutes' notice
       300  extra   spent     makeup paid by the credit from week1 at 4000, which was next to expire
       310  extra   refused   this makeup is already paid for
       320  extra   spent     makeup paid by the credit from week1 at 3000, which was next to expire
       330  extra   refused   this makeup is already paid for
      9000  week1   expired   the credit from the lesson at 2000 wasn't spent before its expiry

      """
  })
}

test "a blank refund isn't made again once a space in its note has changed" with scenarios {
  after_first_evening(() => {
    write_file("office", "{noted}refund,ann,piano-extra,,,,teacher ill")
    _ = output_of("run --now 600 office")
    write_file(
      "office",
      "{noted}refund,ann,piano-extra,,,,teacher\u{a0}ill\nmakeup,ann,piano-extra,650,,,",
    )
    expect output_of("run --now 700 office") == first_balances
  })
}

test "a refused blank correction keeps its logged note, and a typed one has its own"
    with scenarios {
  with_tool(() => {
    write_file("office", "{noted}refund,ann,piano-extra,,,,teacher ill")
    _ = output_of("run --now 500 office")

    respelled = noted + """
      refund,ann,piano-extra,,,,teacher\u{a0}ill
      refund,ann,piano-extra,500,,,teacher\u{a0}ill
      """
    write_file("office", respelled)
    _ = output_of("run --now 600 office piano")
    expect output_of("search ann") == """
       at  lesson       decision  reason
      500  piano-extra  refused   no earlier payment to refund; note: teacher ill
      100  piano-1      granted   cancelled 1440 minutes before the start at 1540; the credit expires at 9000
      300  piano-extra  spent     makeup paid by the credit from piano-1 at 1540, which was next to expire
      500  piano-extra  refunded  the credit from piano-1 at 1540 is returned; note: teacher ill
      500  piano-extra  refused   no earlier payment to refund; note: teacher\u{a0}ill

      """
  })
}

test "however a blank correction is respelled, running it again does the same" (
  evenings: [List<(Row, [Spelling; 3])>; 2],
) with scenarios {
  with_tool(() => {
    turns = [0, 1, 0, 1]
    last_now = last_tick + turns.size - 1
    for turn, evening in turns {
      var usual = List<Cells>(), respelled = List<Cells>()
      for (drawn, [student, lesson, note]) in evenings[evening] {
        row = evening_row(drawn, is_blank: true, good_until: last_now)
        usual.push(with_note_spelled(with_names_spelled(row, :usual, :usual), :usual))
        respelled.push(with_note_spelled(with_names_spelled(row, student, lesson), note))
      }

      write_file("usual", csv_of(usual))
      write_file("respelled", csv_of(if turn < 2 { usual } else { respelled }))
      for name in ["usual", "respelled"] {
        _ = output_of("--log {name}.log run --now {last_tick + turn} {name}")
      }

      expect read_file("respelled.log") == read_file("usual.log")
    }
  })
}
