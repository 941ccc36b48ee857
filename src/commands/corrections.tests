// Awards, refunds and revokes whose times are typed.
import server/scenarios { run_command, write_file }
import /src/main { with_tool }
import /src/samples { header, noted }

test "a search explains each correction, with its note" with scenarios {
  with_tool(() => {
    teacher = noted + """
      cancel,ann,p1,101,1540,9000,
      cancel,ann,p2,200,3000,9500,left a message
      makeup,ann,m1,500,,,
      cancel,bo,p3,200,3000,9500,
      """
    write_file("piano.csv", teacher)

    office = noted + """
      award,ann,p1,500,1540,9000," our phone was down, so we agreed "
      award,ann,p2,400,3000,9900,teacher ill
      refund,ann,m1,500,,,too soon
      revoke,ann,p2,200,3000,,too soon
      revoke,bo,p3,201,3000,,wrong student
      award,cy,c1,700,650,8000,teacher ill
      """
    write_file("office.csv", office)

    expect run_command("run --now 1000 office.csv piano.csv").stdout == """
      student  granted  spent  expired  balance
      ann            2      1        0        1
      bo             0      0        0        0
      cy             1      0        0        1

      """

    expect run_command("search ann").stdout == """
       at  lesson  decision  reason
      101  p1      refused   cancelled 1439 minutes before the start at 1540; a credit needs 1440 minutes' notice
      200  p2      refused   no earlier credit to revoke; note: too soon
      200  p2      granted   cancelled 2800 minutes before the start at 3000; the credit expires at 9500
      400  p2      refused   this lesson has already earned a credit; note: teacher ill
      500  m1      refused   no earlier payment to refund; note: too soon
      500  p1      granted   awarded for the lesson at 1540; the credit expires at 9000; note: our phone was down, so we agreed
      500  m1      spent     makeup paid by the credit from p1 at 1540, which was next to expire

      """
  })
}

test "a refund moves or calls off a makeup, and no late row undoes it" with scenarios {
  with_tool(() => {
    monday = header + """
      cancel,ann,p1,100,2000,5000
      cancel,ann,p2,110,2100,9000
      makeup,ann,m1,300,7000,
      makeup,ann,m1,310,7000,
      makeup,ann,m2,320,,
      makeup,ann,m3,330,,
      expire,ann,,5500,,
      """
    write_file("monday.csv", monday)

    office = noted + """
      makeup,ann,m2,400,,,
      refund,ann,m2,400,,,moved to Friday
      refund,ann,m1,6000,7000,,called off
      """
    write_file("office.csv", office)

    expect run_command("run --now 6000 monday.csv office.csv").stdout == """
      student  granted  spent  expired  balance
      ann            2      1        1        0

      """

    late = noted + """
      makeup,ann,m1,4500,7000,,
      revoke,ann,p1,5900,2000,,entered in error
      expire,ann,,6100,,,
      """
    write_file("late.csv", late)

    result = run_command("run --now 6100 office.csv late.csv monday.csv")
    expect result.stderr.contains("skipped 9 rows")
    expect result.stdout == """
      student  granted  spent  expired  balance
      ann            2      1        1        0

      """

    expect run_command("search ann").stdout == """
        at  lesson  decision  reason
       100  p1      granted   cancelled 1900 minutes before the start at 2000; the credit expires at 5000
       110  p2      granted   cancelled 1990 minutes before the start at 2100; the credit expires at 9000
       300  m1      spent     makeup paid by the credit from p1 at 2000, which was next to expire
       310  m1      refused   this makeup is already paid for
       320  m2      spent     makeup paid by the credit from p2 at 2100, which was next to expire
       330  m3      refused   no unexpired credit to pay for the makeup
       400  m2      refunded  the credit from p2 at 2100 is returned; note: moved to Friday
       400  m2      spent     makeup paid by the credit from p2 at 2100, which was next to expire
      6000  m1      refunded  the credit from p1 at 2000 is returned; note: called off
      4500  m1      refused   this makeup is already paid for
      5900  p1      refused   the credit is spent; refund its makeup first; note: entered in error
      6100  p1      expired   the credit from the lesson at 2000 wasn't spent before its expiry

      """
  })
}

test "one minute's corrections replace a credit, even in an older log" with scenarios {
  with_tool(() => {
    log = """
      \{"student":"ann","lesson":"p1","at":100,"decision":"granted","reason":"enough_notice","starts":2000,"expires":990}
      \{"student":"ann","lesson":"p1","at":1000,"decision":"expired","reason":"overdue"}
      \{"student":"ann","lesson":"p2","at":1100,"decision":"granted","reason":"enough_notice","starts":4000,"expires":9000}
      \{"student":"ann","lesson":"m1","at":1200,"decision":"spent","reason":"earliest_expiry","credit":"p2"}
      \{"student":"ann","lesson":"p3","at":1300,"decision":"granted","reason":"enough_notice","starts":5000,"expires":9500}
      \{"student":"ann","lesson":"p3","at":1500,"decision":"revoked","reason":"taken_back","starts":5000,"note":"the lesson is back on"}

      """
    write_file("makeups.jsonl", log)

    late = header + """
      cancel,ann,p3,1300,5000,9500
      makeup,ann,m2,1400,,
      cancel,ann,p3,1499,5000,9500
      cancel,ann,p3,1600,5000,9600
      """
    write_file("late.csv", late)

    office = noted + """
      revoke,ann,p3,1500,5000,,the lesson is back on
      revoke,ann,p2,1900,4000,,not her lesson
      award,ann,p1,2000,2000,9900,the expiry is 9900
      revoke,ann,p1,2000,2000,,the expiry was mistyped
      revoke,ann,p2,2000,4000,,not her lesson
      refund,ann,m1,2000,,,booked in error
      """
    write_file("office.csv", office)

    result = run_command("run --now 2000 late.csv office.csv")
    expect result.stderr.contains("skipped 2 rows")
    expect result.stdout == """
      student  granted  spent  expired  balance
      ann            2      0        0        2

      """

    expect run_command("search ann").stdout == """
        at  lesson  decision  reason
       100  p1      granted   cancelled 1900 minutes before the start at 2000; the credit expires at 990
      1000  p1      expired   the credit wasn't spent before its expiry
      1100  p2      granted   cancelled 2900 minutes before the start at 4000; the credit expires at 9000
      1200  m1      spent     makeup paid by the credit from p2, which was next to expire
      1300  p3      granted   cancelled 3700 minutes before the start at 5000; the credit expires at 9500
      1500  p3      revoked   the credit from the lesson at 5000 is taken back; note: the lesson is back on
      1400  m2      refused   no unexpired credit to pay for the makeup
      1499  p3      refused   this lesson has already earned a credit
      1600  p3      granted   cancelled 3400 minutes before the start at 5000; the credit expires at 9600
      1900  p2      refused   the credit is spent; refund its makeup first; note: not her lesson
      2000  m1      refunded  the credit from p2 at 4000 is returned; note: booked in error
      2000  p1      revoked   the credit from the lesson at 2000 is taken back; note: the expiry was mistyped
      2000  p2      revoked   the credit from the lesson at 4000 is taken back; note: not her lesson
      2000  p1      granted   awarded for the lesson at 2000; the credit expires at 9900; note: the expiry is 9900

      """
  })
}
