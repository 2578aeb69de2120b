// These tests run the real main, and the real Python, on a simulated machine.
import server/scenarios { CommandResult, run_command, write_file }
import ./helpers { log_of }

const scrimmage: [u8] = embed "../games/scrimmage.csv"
const scrimmage_report: [u8] = embed "../games/scrimmage.txt"
const off_court_files = embed "../games/off_court/"
const net_files = embed "../games/net/"
const pooled_files = embed "../games/pooled/"

fn with_tool(scene: fn()) {
  scenarios.run(main, autostart: false, files: [("scrimmage.csv", scrimmage)], scene)
}

test "a log is read from a file or from standard input" with scenarios {
  with_tool(() => {
    from_file = run_command("compare scrimmage.csv")
    expect from_file.exit_code == 0 and from_file.stdout.bytes == scrimmage_report
    expect run_command("compare -", input: scrimmage) == from_file
  })
}

fn off_court_file(name: Str) -> List<u8> {
  file = off_court_files.first_where(file => file.0 == name) else panic("no such sample")
  file.1
}

test "the play is left out after someone who isn't on court turns up" with scenarios {
  game =
    each("basket", "foul", "free_throw", "rebound_after_leaving", "unknown_opponent", "unchecked")
  with_tool(() => {
    ran = run_command("compare -", input: off_court_file("{game}.csv"))
    expect ran == CommandResult { stdout: off_court_file("{game}.txt").utf8_lossy() }
  })
}

fn net_file(name: Str) -> Text {
  file = net_files.first_where(file => file.0 == name) else panic("no such sample")
  file.1.utf8_lossy()
}

test "net rates each lineup at both ends" with scenarios {
  game = each("free_throws", "periods", "stretches", "bonus", "two_games")
  with_tool(() => {
    expect run_command("net -", input: net_file("{game}.csv"))
      == CommandResult { stdout: net_file("{game}.txt") }
  })
}

test "net --players rates each player, on and off the court" with scenarios {
  game = each("two_games", "stretches")
  with_tool(() => {
    expect run_command("net - --players", input: net_file("{game}.csv"))
      == CommandResult { stdout: net_file("{game}_players.txt") }
  })
}

test "a player who was listed twice isn't rated after she leaves" with scenarios {
  with_tool(() => {
    expect run_command("compare -", input: off_court_file("listed_twice.csv"))
      == CommandResult { stdout: off_court_file("listed_twice.txt").utf8_lossy() }
    expect run_command("net - --players", input: net_file("listed_twice.csv"))
      == CommandResult { stdout: net_file("listed_twice_players.txt") }
  })
}

test "a basket keeps its possession when a stretch begins at its bonus's foul" with scenarios {
  with_tool(() => {
    expect run_command("compare -", input: off_court_file("bonus_foul.csv"))
      == CommandResult { stdout: off_court_file("bonus_foul.txt").utf8_lossy() }
    expect run_command("net -", input: net_file("bonus_in_stretch.csv"))
      == CommandResult { stdout: net_file("bonus_in_stretch.txt") }
  })
}

test "a rebound after its team's foul adds no possession" with scenarios {
  with_tool(() => {
    expect run_command("net -", input: net_file("dead_ball.csv"))
      == CommandResult { stdout: net_file("dead_ball.txt") }
  })
}

test "a flagrant foul keeps the ball, even if a personal foul's shots come last" with scenarios {
  with_tool(() => {
    expect run_command("net -", input: net_file("two_trips.csv"))
      == CommandResult { stdout: net_file("two_trips.txt") }
  })
}

test "the break between periods is one stopped clock" with scenarios {
  game = each("break", "break_stretches")
  with_tool(() => {
    expect run_command("net -", input: net_file("{game}.csv"))
      == CommandResult { stdout: net_file("{game}.txt") }
  })
}

fn pooled_file(name: Str) -> Text {
  file = pooled_files.first_where(file => file.0 == name) else panic("no such sample")
  file.1.utf8_lossy()
}

test "net --min-poss pools the lineups with too few possessions" with scenarios {
  (game, minimum) = each(("bench", 2), ("two_games", 2), ("only_defense", 1), ("only_defense", 0))
  with_tool(() => {
    expect run_command("net - --min-poss {minimum}", input: pooled_file("{game}.csv"))
      == CommandResult { stdout: pooled_file("{game}_net_{minimum}.txt") }
  })
}

test "compare --min-poss pools them too, and leaves out their changes" with scenarios {
  game = each("bench", "stretch")
  with_tool(() => {
    expect run_command("compare - --min-poss 2", input: pooled_file("{game}.csv"))
      == CommandResult { stdout: pooled_file("{game}_compare_2.txt") }
  })
}

test "compare --min-poss 0 pools nothing" with scenarios {
  with_tool(() => {
    expect run_command("compare scrimmage.csv --min-poss 0")
      == CommandResult { stdout: scrimmage_report.utf8_lossy() }
  })
}

test "--min-poss takes only a whole number, 0 or more" with scenarios {
  command = each("compare", "net")
  wrong = each("1.5", "2.0", "-1", "two", "1e3", "")
  with_tool(() => {
    stderr = "lineups: --min-poss must be a whole number, 0 or more (see --help)\n"
    expect run_command("{command} - --min-poss={wrong}", input: pooled_file("only_defense.csv"))
      == CommandResult { exit_code: 2, stderr }
  })
}

test "no whole number is too large for --min-poss" with scenarios {
  command = each("compare", "net")
  huge = each("9223372036854775807", "1000000000000000000000000")
  with_tool(() => {
    ran = run_command("{command} scrimmage.csv --min-poss {huge}")
    expect ran.exit_code == 0 and ran == run_command("{command} scrimmage.csv --min-poss 1000")
  })
}

test "--min-poss can't be given with --players" with scenarios {
  options = each("--players --min-poss 2", "--min-poss 0 --players")
  with_tool(() => {
    stderr = "lineups: --min-poss can't be given with --players (see --help)\n"
    expect run_command("net - {options}", input: pooled_file("only_defense.csv"))
      == CommandResult { exit_code: 2, stderr }
  })
}

test "net refuses a game whose plays miss its final score" with scenarios {
  with_tool(() => {
    write_file("log.csv", net_file("free_throws.csv").replace("Otters,final,,5", "Otters,final,,6"))
    stderr = "lineups: game g: the plays of Otters add up to 5, but its final score is 6\n"
    expect run_command("net log.csv") == CommandResult { exit_code: 1, stderr }
  })
}

test "net refuses a log as compare does" with scenarios {
  file = each("-", "missing.csv")
  log = each("", log_of(["1,5:00,A,made,a,4"]), log_of(["1,5:00,A,made,a,2"], 3, 1))
  with_tool(() => {
    refused = run_command("compare {file}", input: log)
    expect refused.exit_code != 0 and run_command("net {file}", input: log) == refused
  })
}

test "a mistake in the log is reported with its line" with scenarios {
  with_tool(() => {
    expect run_command("compare -", input: log_of(["1,5:00,A,made,a,4"]))
      == CommandResult { exit_code: 1, stderr: "lineups: line 2: a shot must be worth 2 or 3\n" }
  })
}

test "an unclosed quote is reported at its own row" with scenarios {
  log = """
    game,period,clock,team,event,player,detail
    g,1,9:00,Herons,lineup,,Ada;Bea;Cam;Dee;Eve
    g,1,9:00,Otters,lineup,,Max;Ned;Oli;Pat;Quin
    g,1,8:40,Herons,made,"Ada,2
    g,1,8:20,Otters,made,Max,2
    g,,,Herons,final,,2
    g,,,Otters,final,,2\n
    """
  with_tool(() => {
    stderr = "lineups: line 4: invalid CSV: unexpected end of data\n"
    expect run_command("compare -", input: log) == CommandResult { exit_code: 1, stderr }
  })
}

test "a byte that isn't UTF-8 is reported at its line, however lines end" with scenarios {
  log = log_of(["1,5:00,A,miss,a,2", "1,4:00,A,miss,#,2"]).replace("\n", each("\n", "\r\n", "\r"))
  with_tool(() => {
    expect run_command("compare -", input: log.bytes.replace("#", [0x8E]))
      == CommandResult { exit_code: 1, stderr: "lineups: line 3: the text isn't UTF-8\n" }
  })
}

test "a missing file or command exits with 2" with scenarios {
  with_tool(() => {
    expect run_command("compare x")
      == CommandResult { exit_code: 2, stderr: "lineups: \"x\": no such file or folder\n" }
    expect run_command("").exit_code == 2
  })
}

test "a game whose plays miss its final score is refused" with scenarios {
  with_tool(() => {
    stderr = "lineups: game g: the plays of B add up to 0, but its final score is 3\n"
    expect run_command("compare -", input: log_of(["1,5:00,A,made,a,2"], 2, 3))
      == CommandResult { exit_code: 1, stderr }
  })
}

test "invented games repeat by their seed, and can be compared" with scenarios {
  with_tool(() => {
    log = run_command("invent --games 2 --seed 7").stdout
    expect run_command("invent --games 2 --seed 7").stdout == log
    expect run_command("invent --games 2 --seed 8").stdout != log
    expect run_command("compare -", input: log).stdout.contains("points in 2 games")
    expect run_command("invent --games 0").exit_code == 2
  })
}
