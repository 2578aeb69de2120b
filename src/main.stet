// lineups compare LOG
// lineups invent [--games N] [--seed N]
//
// Rates basketball lineups by counted possessions, beside the older box score estimate.
import cli
import io
import system
import ./comparison { WrongScore }
import ./invent
import ./old_module { GameLog, InvalidLog }
import ./report

// Rates basketball lineups by points per possession.
type Command =
  | compare(log: cli.FileOrDash)  // compare the old and new ratings for a log's games
  | invent(Invent)                // print a log of invented games

type GameCount = Int where it >= 1

data Invent {
  games: GameCount = 1,  // how many games to invent
  seed: Int = 1,         // the same seed gives the same games
}

Command is cli.Cli
Invent is cli.Cli

fn compare(file: cli.FileOrDash) {
  log = GameLog.parse(io.reader_or_stdin(file.path()).read_all())
  text = report.render(comparison.of_log(log))
  io.with_stdout(add => add(text))
}

fn print_invented(options: Invent) {
  io.with_stdout(add => {
    add(invent.header)
    for number in 1..=options.games { add(invent.game(options.seed, number).rows) }
  })
}

fn report_error(exit_code: u8, message: Str) -> u8 {
  io.report(exit_code, "lineups: {system.unquoted_line(message)}")
}

fn run(command: Command) {
  match command {
    :compare(file) => compare(file)
    :invent(options) => print_invented(options)
  }
}

fn main() -> u8 {
  command = cli.read<Command>("lineups") catch e { return cli.report(e) }
  run(command) catch failure {
    return match failure {
      InvalidLog(invalid) => report_error(1, "line {invalid.line}: {invalid.reason}")
      WrongScore(wrong) => report_error(1, wrong.message())
      io.Error(e) => report_error(2, "{e}")
    }
  }

  0
}
