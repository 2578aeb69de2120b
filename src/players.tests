import ./credit { Tally }
import ./helpers { log_of, net_rated, starters }

fn player(log: Str, team: Str, name: Str) -> Player? {
  of_team(net_rated(log).teams[team]).first_where(player => player.name == name)
}

test "players are listed by most time, and then by name" {
  log = log_of(starters + ["1,11:00,A,sub,g,a", "1,11:00,A,sub,f,b"])
  expect of_team(net_rated(log).teams["A"]).map(player => player.name).join("") == "cdefgab"
}

test "unassigned play counts neither with a player nor without her" {
  log = log_of(starters + ["1,9:00,B,sub,?,z", "1,9:00,A,sub,f,e", "1,8:00,A,made,f,2"], 2)
  expect player(log, "A", "a") == Player { name: "a", on: Totals { tenths: 1800 }, off: Totals {} }
  expect player(log, "A", "e")?.off == Totals {}
  expect player(log, "A", "f") is none
}

test "a player with no time has a row if her lineup has one" {
  rows: List<Str> = ["1,9:00,A,sub,f,e", "1,9:00,B,turnover,v,", "1,9:00,A,sub,e,f"]
  expect player(log_of(starters + rows), "A", "f")?.on
    == Totals { defense: Tally { possessions: 1 } }
}

test "a game that a player missed counts as play without her" {
  opener = log_of(starters + ["1,9:00,A,made,a,2", "1,8:00,B,turnover,v,"], 2)
  rematch = """
    h,1,9:00,A,lineup,,a;b;c;d;f
    h,1,9:00,C,lineup,,e;w;x;y;z
    h,1,8:30,C,made,e,3
    h,1,8:00,A,turnover,a,
    h,,,A,final,,0
    h,,,C,final,,3
    """
  absent = player(opener + rematch, "A", "e") else panic("expected a row")
  expect absent.on.net() == 2 and absent.off.net() == -3 and absent.on_off() == 5

  // Her namesake on the other team is someone else.
  expect player(opener + rematch, "C", "e")?.on.tenths == 5400
}

test "On-off is the difference of the two Nets as they're shown" {
  // The exact difference, 2/3 - 1/3, would round to 0.333.
  defense = Tally { possessions: 1 }
  on = Totals { offense: Tally { points: 2, possessions: 3 }, defense }
  off = Totals { offense: Tally { points: 1, possessions: 3 }, defense }
  expect Player { name: "a", on, off }.on_off() == 0.334
  expect Player { name: "a", on: Totals { defense }, off }.on_off() is none
}
