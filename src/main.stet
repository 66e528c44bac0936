import cli
import io
import system
import ./choice { GivenChoices }
import ./label { GivenPole, Label }
import ./lesson { Lesson }
import ./motion { Mass, Speed, Vaulter, Work }
import ./picture
import ./report
import ./technique
import ./vault { BarHeight }
import ./words

const default_work_per_kg = 10.0

type GivenRack = List<GivenPole> where it.size > 0, "at least one pole is needed"

// Finds the best pole, grip and timing for a pole vaulter, and animates it as an SVG. Give each
// POLE as its length in meters and its weight rating in kilograms, such as 4.20/65, or as its
// label in feet and pounds, such as 14ft/140lb or 13ft6in/135lb.
data Options {
  poles: GivenRack,
  weight: Mass,        // the vaulter's weight
  speed: Speed,        // the speed at the end of the run-up
  bar: BarHeight,      // the bar's height
  muscle_work: Work?,  // the most work that the muscles do after the take-off (default: 10 per kg)
  show: GivenChoices,  // an attempt to show, as POLE[,GRIP[,SWING,RELEASE]], up to three times
  out: cli.File?,      // where to save the picture (default: vault.svg)
}

Options is cli.Cli {
  poles as "POLE",
  weight as "-w --weight KG",
  speed as "-s --speed M_PER_S",
  bar as "-b --bar METERS",
  muscle_work as "-m --muscle-work JOULES",
  show as "--show CHOICE"

  out as "-o --out FILE"
}

fn main() -> u8 {
  // The lesson is for the vaulter, the rack, the bar and the choices that were asked for.
  // It only gets their metric figures, so a label can't change a result.
  claim before lesson.prepare(given, poles, bar_height, choices) {
    any cli.read<Options>(_, _, _, _, _) returned asked {
      given.mass == asked.weight
        and given.speed == asked.speed
        and identical(given.muscle_work, asked.muscle_work else (10.0 * asked.weight))
        and poles == asked.poles.map(pole => pole.metric)
        and bar_height == asked.bar
        and choices == asked.show.map(choice => choice.metric())
    }
  }

  // The report and the picture are both of that lesson.
  claim before report.text(reported) {
    any lesson.prepare(_, _, _, _) returned prepared {
      identical(Lesson { ..reported, labels: prepared.labels }, prepared)
    }
  }

  claim before picture.draw(drawn) {
    any lesson.prepare(_, _, _, _) returned prepared {
      identical(Lesson { ..drawn, labels: prepared.labels }, prepared)
    }
  }

  // Both name its poles by the labels on the command line.
  claim before report.text(reported) {
    any cli.read<Options>(_, _, _, _, _) returned asked { has_given_labels(reported, asked) }
  }

  claim before picture.draw(drawn) {
    any cli.read<Options>(_, _, _, _, _) returned asked { has_given_labels(drawn, asked) }
  }

  options = cli.read<Options>("vault") catch e { return cli.report(e) }
  vaulter = Vaulter {
    mass: options.weight,
    speed: options.speed,
    muscle_work: options.muscle_work else default_work_per_kg * options.weight,
  }

  rack_poles = options.poles.map(pole => pole.metric)
  choices = options.show.map(choice => choice.metric())
  labels = (options.poles + options.show.map(choice => choice.pole)).filter_map(pole => pole.label)
  searched = lesson.prepare(vaulter, rack_poles, options.bar, choices) catch e {
    decimals = technique.decimals_for(choices.filter_map(given => given.timing))
    where_it_was = system.unquoted_line(
      "{label.name(e.attempt.pole, labels)}, {words.grip_and_timing(e.attempt, decimals)}"
    )
    return io.report(1, "vault: the simulation broke its energy tolerance on {where_it_was}")
  }

  labeled = Lesson { ..searched, labels }

  // The picture is saved first, so that piping the report into `head` can't lose it.
  out: Path = if options.out is some(file) { file.path() } else { "vault.svg" }
  svg = picture.draw(labeled)
  io.save_or_print(out, add => add(svg)) catch e {
    return io.report(3, "vault: the picture wasn't saved: {e}")
  }

  io.with_stdout(add => add(report.text(labeled))) catch e {
    return io.report(3, "vault: the report is incomplete: {e}")
  }

  0
}

spec fn has_given_labels(labeled: Lesson, asked: Options) -> Bool {
  every given: Label {
    labeled.labels.has(given)
      == (asked.poles.any(pole => pole.label == given)
        or asked.show.any(choice => choice.pole.label == given))
  }
}
