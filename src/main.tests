// These tests run the real main, and the real Python, on a simulated machine.
import server/scenarios { CommandResult, run_command, write_file }
import ./helpers { log_of }

// A saved report is named after its log and its command, so bench.net--min-poss=2.txt is what
// `net bench.csv --min-poss 2` prints. To add a sample, just add its files.
const samples = embed "../games/"

fn sample(name: Str) -> Text {
  file = samples.first_where(file => file.0 == name) else panic("there's no sample called {name}")
  file.1.utf8() else panic("{name} isn't UTF-8")
}

fn sample_names(ending: Str) -> List<Text> {
  samples.filter(file => file.0.ends_with(ending)).map(file => "{file.0}")
}

fn with_tool(scene: fn()) {
  log = sample("scrimmage.csv")
  scenarios.run(main, autostart: false, files: [("scrimmage.csv", log.bytes)], scene)
}

test "each saved report is what the command in its name prints" with scenarios {
  report = each(sample_names(".txt"))
  [log, command, _] = report.split('.').list() else panic("{report} isn't LOG.COMMAND.txt")
  (name, options) = command.replace("--", " --").replace("=", " ").cut(' ')
  with_tool(() => {
    expect run_command("{name} - {options else ""}", input: sample("{log}.csv"))
      == CommandResult { stdout: sample(report) }
  })
}

test "each sample log has a saved report" {
  log = each(sample_names(".csv")).trim_suffix("csv")
  expect sample_names(".txt").any(report => report.starts_with(log))
}

const readme: [u8] = embed "../README.md"

test "the example in README.md is a saved log and its report" {
  expect readme.contains("```\n{sample(each("example.csv", "example.compare.txt"))}```")
}

test "a log is read from a file or from standard input" with scenarios {
  with_tool(() => {
    from_file = run_command("compare scrimmage.csv")
    expect from_file == CommandResult { stdout: sample("scrimmage.compare.txt") }
    expect run_command("compare -", input: sample("scrimmage.csv")) == from_file
  })
}

test "compare --min-poss 0 pools nothing" with scenarios {
  with_tool(() => {
    expect run_command("compare scrimmage.csv --min-poss 0")
      == CommandResult { stdout: sample("scrimmage.compare.txt") }
  })
}

test "--min-poss takes only a whole number, 0 or more" with scenarios {
  command = each("compare", "net")
  wrong = each("1.5", "2.0", "-1", "two", "1e3", "")
  with_tool(() => {
    stderr = "lineups: --min-poss must be a whole number, 0 or more (see --help)\n"
    expect run_command("{command} - --min-poss={wrong}", input: sample("only_defense.csv"))
      == CommandResult { exit_code: 2, stderr }
  })
}

test "no whole number is too large for --min-poss" with scenarios {
  command = each("compare", "net")
  huge = each("9223372036854775807", "1000000000000000000000000")
  with_tool(() => {
    ran = run_command("{command} scrimmage.csv --min-poss {huge}")
    expect ran.exit_code == 0 and ran == run_command("{command} scrimmage.csv --min-poss 1000")
  })
}

test "--min-poss can't be given with --players" with scenarios {
  options = each("--players --min-poss 2", "--min-poss 0 --players")
  with_tool(() => {
    stderr = "lineups: --min-poss can't be given with --players (see --help)\n"
    expect run_command("net - {options}", input: sample("only_defense.csv"))
      == CommandResult { exit_code: 2, stderr }
  })
}

test "net refuses a game whose plays miss its final score" with scenarios {
  with_tool(() => {
    log = sample("subs_between_free_throws.csv")
    write_file("log.csv", log.replace("Otters,final,,5", "Otters,final,,6"))
    stderr = "lineups: game g: the plays of Otters add up to 5, but its final score is 6\n"
    expect run_command("net log.csv") == CommandResult { exit_code: 1, stderr }
  })
}

test "net refuses a log as compare does" with scenarios {
  file = each("-", "missing.csv")
  log = each("", log_of(["1,5:00,A,made,a,4"]), log_of(["1,5:00,A,made,a,2"], 3, 1))
  with_tool(() => {
    refused = run_command("compare {file}", input: log)
    expect refused.exit_code != 0 and run_command("net {file}", input: log) == refused
  })
}

test "a mistake in the log is reported with its line" with scenarios {
  with_tool(() => {
    expect run_command("compare -", input: log_of(["1,5:00,A,made,a,4"]))
      == CommandResult { exit_code: 1, stderr: "lineups: line 2: a shot must be worth 2 or 3\n" }
  })
}

test "an unknown event is refused at its line" with scenarios {
  log = """
    game,period,clock,team,event,player,detail
    g,1,10:00,Herons,lineup,,Ada;Bea;Cam;Dee;Eve
    g,1,10:00,Otters,lineup,,Max;Ned;Oli;Pat;Quin
    g,1,9:00,Herons,made,Ada,2
    g,1,8:50,Otters,timeout,,
    g,,,Herons,final,,2
    g,,,Otters,final,,0\n
    """
  with_tool(() => {
    stderr = "lineups: line 5: there's no event called 'timeout'\n"
    expect run_command("compare -", input: log) == CommandResult { exit_code: 1, stderr }
  })
}

test "an unclosed quote is reported at its own row" with scenarios {
  log = """
    game,period,clock,team,event,player,detail
    g,1,9:00,Herons,lineup,,Ada;Bea;Cam;Dee;Eve
    g,1,9:00,Otters,lineup,,Max;Ned;Oli;Pat;Quin
    g,1,8:40,Herons,made,"Ada,2
    g,1,8:20,Otters,made,Max,2
    g,,,Herons,final,,2
    g,,,Otters,final,,2\n
    """
  with_tool(() => {
    stderr = "lineups: line 4: invalid CSV: unexpected end of data\n"
    expect run_command("compare -", input: log) == CommandResult { exit_code: 1, stderr }
  })
}

test "a byte that isn't UTF-8 is reported at its line, however lines end" with scenarios {
  log = log_of(["1,5:00,A,miss,a,2", "1,4:00,A,miss,#,2"]).replace("\n", each("\n", "\r\n", "\r"))
  with_tool(() => {
    expect run_command("compare -", input: log.bytes.replace("#", [0x8E]))
      == CommandResult { exit_code: 1, stderr: "lineups: line 3: the text isn't UTF-8\n" }
  })
}

test "a missing file or command exits with 2" with scenarios {
  with_tool(() => {
    expect run_command("compare x")
      == CommandResult { exit_code: 2, stderr: "lineups: \"x\": no such file or folder\n" }
    expect run_command("").exit_code == 2
  })
}

test "a game whose plays miss its final score is refused" with scenarios {
  with_tool(() => {
    stderr = "lineups: game g: the plays of B add up to 0, but its final score is 3\n"
    expect run_command("compare -", input: log_of(["1,5:00,A,made,a,2"], 2, 3))
      == CommandResult { exit_code: 1, stderr }
  })
}

test "invented games repeat by their seed, and can be compared" with scenarios {
  with_tool(() => {
    log = run_command("invent --games 2 --seed 7").stdout
    expect run_command("invent --games 2 --seed 7").stdout == log
    expect run_command("invent --games 2 --seed 8").stdout != log
    expect run_command("compare -", input: log).stdout.contains("points in 2 games")
    expect run_command("invent --games 0").exit_code == 2
  })
}
