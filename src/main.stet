// gears --motor SPEED --period TIME [--box FILE]... [--turn WAY] GEAR...
//
// Prints the train of up to three gear pairs that comes closest to one turn in that period.
must only panic explicitly

import cli
import io
import system
import ./alone { alone_in }
import ./box { read_box }
import ./fraction { Fraction }
import ./gear { Gear }
import ./period
import ./refusal { Refusal, refuse }
import ./report
import ./search
import ./train { Ratio }
import ./turning { Way, reversal_for }
import ./usual_command

// Picks up to three pairs of gears from a scrap box, so that an ornament turns once in a period.
// A TIME is moon, pregnancy, term, or amounts in s, m, h, d and w, such as 29d12h44m or 1/3h.
// A PITCH is a name of 1 to 20 letters, digits, dots or hyphens. Gears only mesh within one pitch,
// and unmarked gears only with each other.
// In a FILE, spaces, tabs or line ends separate the gears, and # starts a comment. A line that
// starts with @PITCH gives that pitch to its unmarked gears.
// Every --box adds its FILE's gears to the rest, so the same name can't be given twice.
// A WAY is same or opposite. If the train would turn the ornament the other way, an Idler line says
// which spare gear to set between the two of a pair, or else to reverse the motor. A note that the
// motor alone does as well says "reversed" if that's needed too.
data Options {
  motor: Text,            // its speed in rps, rpm, rph or rpd, or the TIME of one turn
  period: Text,           // how long one turn of the ornament should take
  boxes: List<cli.File>,  // a file of more gears
  turn: Text?,            // how the ornament should turn, compared with the motor
  gears: List<Text>,      // TEETH or TEETH@PITCH, such as 24 or 24@m0.5, repeated for each copy
}

Options is cli.Cli {
  motor as "-m --motor SPEED",
  period as "-p --period TIME",
  boxes as "-b --box FILE",
  turn as "-t --turn WAY",
  gears as "GEAR"
}

// Whether the motor's turns take just as long as the ornament's should.
spec fn is_ratio_of(ratio: Ratio, motor: Fraction, wanted: Fraction) -> Bool {
  ratio.motor * motor.over.value() * wanted.under.value()
    == ratio.ornament * wanted.over.value() * motor.under.value()
}

fn wanted_ratio(motor: Fraction, wanted: Fraction) -> Ratio {
  claim if succeeds { is_ratio_of(result, motor, wanted) }

  ratio = wanted.divided_by(motor)
  (some(over), some(under)) = (ratio.over.to_int(), ratio.under.to_int()) else refuse(
    "the ratio of --period to --motor would overflow the arithmetic: in lowest terms, both of its "
      + "parts have to be below 2^63. Use fewer digits, or times that are closer together"
  )

  if over < 1 or under < 1 { panic("both times are positive") }
  Ratio { motor: over, ornament: under }
}

// This takes a way to read the gears, and not the gears, so that the times are checked first. A bad
// time is then reported ahead of a bad gear, and without waiting for a box file that's a pipe.
fn answer(
  motor_text: Str,
  period_text: Str,
  way: Way?,
  read_gears: fn() -> List<Gear> fails Refusal,
) -> Text {
  // The answer is the report for the two times that were typed, and the way that was asked for.
  claim if succeeds {
    last report_best(_, motor_time, wanted_time, way) returned text
      and result == text
      and period.read_motor(motor_text) returned motor_time
      and period.read_period(period_text) returned wanted_time
  }

  motor = period.read_motor(motor_text) catch problem {
    refuse(match problem {
      :unreadable => "--motor has to be a speed such as 2.5rpm, or the time of one turn such as 12h"
      :zero => "--motor has to be more than zero"
    })
  }

  wanted = period.read_period(period_text) catch problem {
    refuse(match problem {
      :unreadable => "--period has to be moon, pregnancy, term or a time such as 29d12h44m"
      :zero => "--period has to be more than zero"
    })
  }

  report_best(read_gears(), motor, wanted, way)
}

fn report_best(gears: [Gear], motor: Fraction, wanted: Fraction, way: Way?) -> Text {
  // The whole box is searched, for the exact ratio of the two times.
  claim before search.best_train(box, ratio) { box == gears and is_ratio_of(ratio, motor, wanted) }

  // What's returned is the report of the train that won, as it was written.
  claim if succeeds {
    last search.best_train returned some(winner)
      and last report.describe(
        winner,
        way,
        reversal_for(gears, winner, way),
        alone_in(gears),
        motor,
        wanted,
      ) returned text
      and result == text
  }

  best = search.best_train(gears, wanted_ratio(motor, wanted)) else refuse(
    if gears.size < 2 {
      "the box needs at least two gears"
    } else {
      "no two gears in the box mesh, as each has a different pitch"
    }
  )

  report.describe(best, way, reversal_for(gears, best, way), alone_in(gears), motor, wanted)
}

fn answer_command_line() -> Text {
  if usual_command.read() is some(usual) {
    return answer(usual.motor, usual.period, none, () => usual.gears)
  }

  options = cli.read<Options>("gears")
  way = options.turn.map(word => read_way(word))
  answer(options.motor, options.period, way, () => read_box(options.gears, options.boxes))
}

fn read_way(word: Str) -> Way {
  Way.from_name(word.lower_ascii()) else refuse("--turn has to be same or opposite")
}

fn main() -> u8 {
  // Apart from --help, a run that exits with 0 has printed the whole answer, and nothing else.
  claim if result == 0 and cli.report never called {
    last answer returned whole and io.printed() == whole.bytes
  }

  text = answer_command_line() catch e {
    return match e {
      cli.Error(mistake) => cli.report(mistake)
      Refusal(refusal) => io.report(2, "gears: {system.unquoted_line(refusal.message)}")
    }
  }

  io.with_stdout(add => add(text)) catch e {
    return io.report(3, "gears: the output is incomplete: {e}")
  }

  0
}
