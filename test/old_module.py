#!/usr/bin/env python3
"""Tests the older Python module by itself."""

import sys
import unittest
from decimal import Decimal
from itertools import product
from pathlib import Path

sys.dont_write_bytecode = True
sys.path.insert(0, str(Path(__file__).resolve().parent.parent / "legacy"))
import box_score

HEADER = "game,period,clock,team,event,player,detail"
FINALS = ["g,,,A,final,,0", "g,,,B,final,,0"]


def read(*rows):
    return box_score.read_games("\n".join([HEADER, *rows]).encode())


class Reader(unittest.TestCase):
    def test_reads_details(self):
        [game] = read("g,1,12:00,A,lineup,,a; b;?", "", "g,2,0:03.5,B,ft_miss,v,1/2 flagrant", *FINALS)
        lineup, throw = game.events
        self.assertEqual(lineup.players, ("a", "b", "?"))
        self.assertEqual((throw.line, throw.period, throw.tenths_left), (4, 2, 35))
        self.assertEqual((throw.attempt, throw.attempts, throw.foul), (1, 2, "flagrant"))
        self.assertEqual(game.finals, {"A": 0, "B": 0})

    def test_reads_a_spreadsheet_export(self):
        data = "\r\n".join(["\ufeff" + HEADER, 'g,1,1:00,A,miss,"Roy, Jr.",2', *FINALS, ",,,,,,"])
        self.assertEqual(box_score.read_games(data.encode())[0].events[0].player, "Roy, Jr.")

    def test_numbers_a_row_of_several_lines_by_its_last(self):
        [game] = read('g,1,1:00,A,lineup,,"a;', 'b"', "g,1,1:00,A,miss,a,2", *FINALS)
        self.assertEqual([event.line for event in game.events], [3, 4])

    def test_names_the_line_of_a_mistake(self):
        for rows, message in [
            (["g,1,1:00,A,made,a"], "7 columns"),
            ([",1,1:00,A,made,a,2"], "game has no name"),
            (["g,1,1:00,,made,a,2"], "team has no name"),
            (["g,0,1:00,A,made,a,2"], "from 1"),
            (["g,1,1:60,A,made,a,2"], "clock"),
            (["g,1,1:00,A,made,a,4"], "2 or 3"),
            (["g,1,1:00,A,dunk,a,2"], "no event"),
            (["g,1,1:00,A,sub,a,"], "a sub needs"),
            (["g,1,1:00,A,sub,a;b,c;d"], "a sub needs"),
            (["g,1,1:00,A,ft_made,a,3/2"], "free throw"),
            (["g,1,1:00,A,foul,a,rude"], "a foul must"),
            (['g,1,1:00,A,foul,"a'], "invalid CSV"),
            (["g,,,A,final,,-1"], "whole number"),
            (["g,,,A,final,," + "9" * 5000], "whole number"),
            (["g,1,1:00,A,foul,a,", "g,1,1:01,A,foul,a,"], "earlier"),
            (["g,2,1:00,A,foul,a,", "g,1,0:30,A,foul,a,"], "earlier"),
            (FINALS[:1], "needs a final"),
            ([*FINALS, FINALS[0]], "already"),
            ([*FINALS, "g,,,C,final,,0"], "third team"),
            ([*FINALS, "g,1,1:00,A,foul,a,"], "after the final"),
            ([*FINALS, "h,,,A,final,,0", FINALS[0]], "together"),
        ]:
            with self.subTest(message):
                with self.assertRaisesRegex(box_score.LogError, f"^line {len(rows) + 1}: .*{message}"):
                    read(*rows)

    def test_refuses_what_is_not_a_log(self):
        for data, message in [(b"", "line 1: expected the header"), (b"a\n\xff", "line 2: .*UTF-8")]:
            with self.assertRaisesRegex(box_score.LogError, message):
                box_score.read_games(data)


def sound_beginnings():
    """Yields many starts of a log, each with the number of the line that comes next, and its line ending."""
    rows = [
        ["g,1,1:00,A,miss,a,2"],
        [""],
        [",,,,,,"],
        ['g,1,1:00,A,lineup,,"a;', "", 'b"'],
        ["g,1,1:00,A,miss,\xe9\x0b\x0c\x85\u2028z,2"],  # None of these characters ends a line.
    ]
    bodies = [[HEADER, *sum(chosen, [])] for count in range(4) for chosen in product(rows, repeat=count)]
    for mark, lines, ending in product(["", "\ufeff"], [[], [""], *bodies], ["\n", "\r\n", "\r"]):
        yield mark + "".join(line + ending for line in lines), len(lines) + 1, ending
    yield f"{HEADER}\r\r\n\n\r", 5, "\n"


class RefusedLine(unittest.TestCase):
    def assert_refused(self, data, line, message):
        with self.assertRaises(box_score.LogError) as refusal:
            box_score.read_games(data)
        self.assertRegex(str(refusal.exception), f"^line {line}: {message}", data[:200])

    def test_invalid_csv_is_where_its_row_begins(self):
        unclosed, sound = 'g,1,1:00,A,miss,"a,2', "g,1,1:00,A,miss,a,2"
        for (start, line, ending), rest in product(sound_beginnings(), [
            ['g,1,1:00,A,miss,"a"b,2', sound],
            [unclosed],
            [unclosed, "", sound],
            [unclosed, sound, 'g,1,1:00,A,miss,"Roy, Jr.",2', sound],
            [unclosed, *[sound] * 7000],  # The csv module gives up on a cell this long.
        ]):
            self.assert_refused((start + ending.join(rest)).encode(), line, "invalid CSV")

    def test_a_bad_byte_is_on_its_own_line(self):
        for (start, line, ending), before, bad in product(
            sound_beginnings(), [[""], ["g,1,1:00,A,miss,a"], ['g,1,1:00,A,lineup,,"a;', "b"]], [b"\x8e", b"\xc3"]
        ):
            data = (start + ending.join(before)).encode() + bad + ending.encode() + bad
            self.assert_refused(data, line + len(before) - 1, "the text isn't UTF-8")


class Estimate(unittest.TestCase):
    def totals(self, *plays):
        games = read(*(f"g,1,1:00,{play}" for play in ["A,lineup,,b;a", *plays]), *FINALS)
        return {"".join(players): total for (_, players), total in box_score.lineup_totals(games).items()}

    def test_follows_the_formula(self):
        totals = self.totals("A,miss,a,2", "A,rebound,b,", "A,made,b,3", "A,ft_made,b,1/1", "A,turnover,,")
        self.assertEqual(totals, {"ab": (4, Decimal("2.44"))})

    def test_subtracts_only_offensive_rebounds_by_players(self):
        totals = self.totals("A,miss,a,2", "A,rebound,,", "A,miss,a,2", "B,rebound,v,")
        self.assertEqual(totals, {"ab": (0, 2)})

    def test_credits_whoever_is_on_court(self):
        totals = self.totals("B,foul,v,", "A,ft_made,a,1/2", "A,sub,c,b", "A,ft_made,a,2/2")
        self.assertEqual(totals, {"ab": (1, Decimal("0.44")), "ac": (1, Decimal("0.44"))})


unittest.main()
