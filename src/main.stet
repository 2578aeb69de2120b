// lineups compare LOG [--min-poss N]
// lineups net LOG [--players | --min-poss N]
// lineups invent [--games N] [--seed N]
//
// Rates basketball lineups by counted possessions, beside the older box score estimate.
import cli
import io
import system
import ./compare_report
import ./comparison
import ./invent
import ./net_ratings
import ./net_report
import ./old_module { GameLog, InvalidLog }
import ./scores { WrongScore }

// Rates basketball lineups by points per possession.
type Command =
  | compare(log: cli.FileOrDash, Compare)  // compare the old and new ratings for a log's games
  | net(log: cli.FileOrDash, Net)  // rate offense and defense, with minutes, by the new counts
  | invent(Invent)  // print a log of invented games

data Compare {
  min_poss: Minimum?,  // pool the lineups with fewer than N possessions
}

data Net {
  players: Bool,       // list players in place of lineups, with their on-off
  min_poss: Minimum?,  // pool the lineups with fewer than N possessions
} where not (players and min_poss is not none), "--min-poss can't be given with --players"

// A whole number of any size. One that's too large for a Size is read as the largest, which pools
// every lineup too.
data Minimum { possessions: Size }

Minimum is Shown {
  fn text(self) -> Text { "{@possessions}" }
}

Minimum is FromText {
  misfit = "must be a whole number, 0 or more"

  fn read(text: Str) -> Minimum? { Minimum { possessions: try text.bytes.parse_size_clamped() } }
}

type GameCount = Int where it >= 1

data Invent {
  games: GameCount = 1,  // how many games to invent
  seed: Int = 1,         // the same seed gives the same games
}

Command is cli.Cli
Compare is cli.Cli { min_poss as "--min-poss N" }
Net is cli.Cli { min_poss as "--min-poss N" }
Invent is cli.Cli

fn read_log(file: cli.FileOrDash) -> GameLog {
  GameLog.parse(io.reader_or_stdin(file.path()).read_all())
}

fn compare(file: cli.FileOrDash, options: Compare) {
  min_poss = options.min_poss?.possessions else 0
  text = compare_report.render(comparison.of_log(read_log(file)), min_poss)
  io.with_stdout(add => add(text))
}

fn print_net(file: cli.FileOrDash, options: Net) {
  min_poss = options.min_poss?.possessions else 0
  text = net_report.render(net_ratings.of_log(read_log(file)), by_player: options.players, min_poss)
  io.with_stdout(add => add(text))
}

fn print_invented(options: Invent) {
  io.with_stdout(add => {
    add(invent.header)
    for number in 1..=options.games { add(invent.game(options.seed, number).rows) }
  })
}

fn report_error(exit_code: u8, message: Str) -> u8 {
  io.report(exit_code, "lineups: {system.unquoted_line(message)}")
}

fn run(command: Command) {
  match command {
    :compare(file, options) => compare(file, options)
    :net(file, options) => print_net(file, options)
    :invent(options) => print_invented(options)
  }
}

fn main() -> u8 {
  command = cli.read<Command>("lineups") catch e { return cli.report(e) }
  run(command) catch failure {
    return match failure {
      InvalidLog(invalid) => report_error(1, "line {invalid.line}: {invalid.reason}")
      WrongScore(wrong) => report_error(1, wrong.message())
      io.Error(e) => report_error(2, "{e}")
    }
  }

  0
}
