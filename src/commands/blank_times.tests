// A new row with a blank time is made at `--now`.
import server/scenarios { read_file, write_file }
import /src/batch
import /src/ledger { Entry, Ledger }
import /src/logbook
import /src/main { correction_in, output_of, with_tool }
import /src/report
import /src/samples { Cells, Row, csv_of, evening_row, header, last_tick, noted }

test "a correction with a blank time is made at --now, among the other rows" with scenarios {
  with_tool(() => {
    teacher = header + """
      cancel,ann,p1,100,2000,9000
      cancel,ann,p2,150,3000,90000
      makeup,ann,m1,200,4000,
      cancel,bo,p3,101,1540,9000
      """
    write_file("piano.csv", teacher)
    write_file("office1.csv", "{noted}award,bo,p3,,1540,9000,our phone was down")
    expect output_of("run --now 500 piano.csv office1.csv") == """
      student  granted  spent  expired  balance
      ann            2      1        0        1
      bo             1      0        0        1

      """

    office2 = noted + """
      award,ann,p2,,3000,9500,the expiry is 9500
      revoke,ann,p2,  ,3000,,the expiry was mistyped
      refund,ann,m1,,4000,,the teacher is ill
      award,cy,v1,650,600,9000,snow
      """
    write_file("office2.csv", office2)
    piano2 = header + """
      makeup,ann,m1,700,5000,
      makeup,bo,m2,499,,
      """
    write_file("piano2.csv", piano2)
    expect output_of("run --now 700 office2.csv piano2.csv") == """
      student  granted  spent  expired  balance
      ann            2      1        0        1
      bo             1      0        0        1
      cy             1      0        0        1

      """

    expect output_of("search ann") == """
       at  lesson  decision  reason
      100  p1      granted   cancelled 1900 minutes before the start at 2000; the credit expires at 9000
      150  p2      granted   cancelled 2850 minutes before the start at 3000; the credit expires at 90000
      200  m1      spent     makeup paid by the credit from p1 at 2000, which was next to expire
      700  m1      refunded  the credit from p1 at 2000 is returned; note: the teacher is ill
      700  p2      revoked   the credit from the lesson at 3000 is taken back; note: the expiry was mistyped
      700  p2      granted   awarded for the lesson at 3000; the credit expires at 9500; note: the expiry is 9500
      700  m1      spent     makeup paid by the credit from p1 at 2000, which was next to expire

      """
  })
}

test "a blank time reverses nothing from its own minute, and writes off at each --now"
    with scenarios {
  with_tool(() => {
    teacher = header + """
      cancel,di,c1,10,2000,600
      cancel,di,c2,20,3000,601
      cancel,di,c3,30,4000,700
      cancel,di,c4,600,5000,650
      makeup,di,m1,600,,
      """
    write_file("cello.csv", teacher)
    office = noted + """
      refund,di,m1,,,,called off
      revoke,di,c4,,5000,,wrong student
      """
    write_file("office.csv", office)
    write_file("overdue.csv", "{header}expire,di,,,,")
    expect output_of("run --now 600 cello.csv office.csv overdue.csv") == """
      student  granted  spent  expired  balance
      di             4      1        1        2

      """

    expect output_of("run --now 650 overdue.csv") == """
      student  granted  spent  expired  balance
      di             4      1        2        1

      """

    expect output_of("search di") == """
       at  lesson  decision  reason
       10  c1      granted   cancelled 1990 minutes before the start at 2000; the credit expires at 600
       20  c2      granted   cancelled 2980 minutes before the start at 3000; the credit expires at 601
       30  c3      granted   cancelled 3970 minutes before the start at 4000; the credit expires at 700
      600  m1      refused   no earlier payment to refund; note: called off
      600  c4      refused   no earlier credit to revoke; note: wrong student
      600  c4      granted   cancelled 4400 minutes before the start at 5000; the credit expires at 650
      600  m1      spent     makeup paid by the credit from c2 at 3000, which was next to expire
      600  c1      expired   the credit from the lesson at 2000 wasn't spent before its expiry
      650  c4      expired   the credit from the lesson at 5000 wasn't spent before its expiry

      """
  })
}

// The model keeps a second log, for which it types each blank time and leaves out what's been made.
test "a blank time is the same as typing --now, unless the log has the correction" (
  evenings: [List<(Row, Bool)>; 2],
) with scenarios {
  with_tool(() => {
    var school = Ledger.new(), entries = List<Entry>()
    var made = Set<Cells>(), first_refusals = Map<Cells, Cells>()
    turns = [0, 1, 0, 1]
    last_now = last_tick + turns.size - 1
    for turn, evening in turns {
      now = last_tick + turn
      mixed = evenings[evening].map(((row, is_blank)) => evening_row(row, is_blank, last_now))
      var typed = List<Cells>()
      for row in mixed {
        if row.at is not none {
          typed.push(row)
        } else if not made.has(row) {
          typed.push(first_refusals.get(row) else Cells { ..row, at: now })
        }
      }

      rows = batch.read(csv_of(typed), now).0
      entries.append(school.process(rows.map(row => row.event)).entries)
      for entry in entries {
        row = correction_in(entry) else continue
        if entry.decision.is_refusal() {
          _ = first_refusals.get_or_insert(row.without_time(), row)
        } else {
          made.add(row.without_time())
        }
      }

      write_file("mixed", csv_of(mixed))
      expect output_of("run --now {now} mixed") == report.balances(school.standings(now))
      expect read_file("makeups.jsonl") == logbook.extended([], entries).utf8()
    }
  })
}
