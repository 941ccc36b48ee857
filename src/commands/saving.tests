// A run is saved whole or not at all, and a log that can't be read is left alone.
import server/scenarios {
  CommandResult, check_all_or_nothing, check_concurrent, main_host, read_file, run_command,
  write_file,
}
import /src/main { after_first_evening, cello, first_balances, with_tool }
import /src/samples { header, noted }

test "only a run starts a log, and every command uses the one that's named" with scenarios {
  with_tool(() => {
    write_file("empty", header)
    expect run_command("--log other balances --now 500").exit_code == 3
    expect run_command("--log other run --now 500 empty").stderr
      == "makeups: started a new log in other\n"
    expect run_command("--log other run --now 500 empty").stderr == ""
    expect run_command("--log other run --now 500 piano cello").stdout == first_balances
    expect run_command("--log other balances --now 500") == CommandResult { stdout: first_balances }
    expect run_command("--log other search ann").exit_code == 0
    expect read_file("makeups.jsonl") is none
  })
}

test "a file that isn't a log is left alone" with scenarios {
  with_tool(() => {
    result = run_command("--log cello run --now 500 piano")
    expect result.exit_code == 3 and result.stderr.starts_with("makeups: cello:1: damaged log: ")
    expect read_file("cello") == cello
  })
}

test "a damaged log stops every command, and is left as it is" with scenarios {
  command = each("run --now 500 piano", "balances --now 500", "search ann")
  after_first_evening(() => {
    saved = read_file("makeups.jsonl") else panic("the first evening saved a log")
    torn = saved.trim_suffix("\n")
    write_file("makeups.jsonl", torn)
    expect run_command(command) == CommandResult {
      exit_code: 3,
      stderr: "makeups: makeups.jsonl:5: damaged log: the line has no end\n",
    }

    expect read_file("makeups.jsonl") == torn
  })
}

test "a run that can't be saved says so, and announces nothing" with scenarios {
  with_tool(() => {
    main_host().edit_disk((edit disk) => disk.free_bytes = 0)
    expect run_command("run --now 500 piano cello") == CommandResult {
      exit_code: 3,
      stderr: "makeups: couldn't update the log: makeups.jsonl: the disk is full\n",
    }

    expect read_file("makeups.jsonl") is none
  })
}

test "whatever fails, the first run is saved whole or not at all" with scenarios {
  with_tool(() => check_all_or_nothing("run --now 500 piano cello"))
}

test "whatever fails, a later run is saved whole or not at all" with scenarios {
  after_first_evening(() => {
    write_file("next", header + "makeup,ann,one,600,,\ncancel,bo,two,650,3000,4000")
    check_all_or_nothing("run --now 700 next")
  })
}

test "two runs at once can't spend the same credit" with scenarios {
  after_first_evening(() => {
    write_file("one", header + "makeup,ann,one,600,,")
    write_file("two", header + "makeup,ann,two,600,,")
    check_concurrent("run --now 700 one", "run --now 700 two")
  })
}

test "two runs at once can't both pay for a booking that was refused" with scenarios {
  after_first_evening(() => {
    write_file("late", header + "cancel,bo,one,50,3000,9000\ncancel,bo,two,60,3000,9000")
    expect run_command("run --now 500 late").exit_code == 0
    check_concurrent("run --now 500 cello", "run --now 500 piano cello")
  })
}

test "two runs at once can't both refund a makeup" with scenarios {
  after_first_evening(() => {
    write_file("one", "{noted}refund,ann,piano-extra,600,,,ill\nmakeup,ann,piano-extra,600,,,")
    write_file("two", "{noted}refund,ann,piano-extra,600,,,away")
    check_concurrent("run --now 700 one", "run --now 700 two")
  })
}

test "of two runs at once, one spends a credit or the other revokes it" with scenarios {
  after_first_evening(() => {
    write_file("one", "{header}makeup,ann,one,600,,")
    write_file("two", "{noted}revoke,ann,piano-1,600,1540,,not her lesson")
    check_concurrent("run --now 700 one", "run --now 700 two")
  })
}

test "two runs at once make a correction with a blank time just once" with scenarios {
  after_first_evening(() => {
    write_file("office", "{noted}refund,ann,piano-extra,,,,ill\nmakeup,ann,piano-extra,600,,,")
    check_concurrent("run --now 600 office", "run --now 700 office")
  })
}

test "a search beside a run sees all of that run or none" with scenarios {
  after_first_evening(() => {
    write_file("next", header + "makeup,ann,one,600,,\nmakeup,ann,two,601,,")
    check_concurrent("run --now 700 next", "search ann")
  })
}
