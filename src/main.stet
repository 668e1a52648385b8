// cashrun KIOSKS --depot LAT,LON --limit KSH [--start KSH] [--round KSH] [--radius KM]
//   [--shift HH:MM-HH:MM [--speed KMH] [--stop-minutes N]]
//
// Plans a courier's run between mobile money kiosks.
import cli
import io
import system
import ./days { Courier, Unit }
import ./legacy
import ./money { Shillings }
import ./places { Place }
import ./plans { Plan }
import ./radius { Radius }
import ./report
import ./search
import ./sheets { Sheet }
import ./shifts { Hours, Shift, Speed, StopMinutes }

// Plans a run that collects spare cash from some kiosks and supplies others.
data Options {
  // a CSV file with the columns name, latitude, longitude, cash, reserve, deposits and withdrawals
  kiosks: cli.File,
  depot: Place,          // where the run starts and ends, in degrees
  limit: Shillings,      // the most that the courier is insured to carry
  start: Shillings = 0,  // the cash that the courier starts with
  round: Unit = 1,       // collect and deliver only multiples of this
  radius: Radius = 100,  // refuse the file if a kiosk is further than this from the depot
  // when the courier leaves the depot and must be back; the columns opens and closes are then used
  shift: Hours?,
  speed: Speed?,               // how fast the courier drives on a shift (20 by default)
  stop_minutes: StopMinutes?,  // how long each stop takes on a shift (10 by default)
}
  where start <= limit, "--start is above --limit",
    start % round == 0, "--start isn't a multiple of --round",
    limit % round == 0, "--limit isn't a multiple of --round",
    speed is none or shift is not none, "--speed needs --shift",
    stop_minutes is none or shift is not none, "--stop-minutes needs --shift"

Options is cli.Cli {
  kiosks as "KIOSKS",
  depot as "--depot LAT,LON",
  limit as "--limit KSH",
  start as "--start KSH",
  round as "--round KSH",
  radius as "--radius KM",
  shift as "--shift HH:MM-HH:MM",
  speed as "--speed KMH",
  stop_minutes as "--stop-minutes N"
}

fn Options.courier_shift(self) -> Shift? {
  Shift { hours: try @shift, speed: @speed else 20, stop_minutes: @stop_minutes else 10 }
}

// These claims follow the steps of `run`, in order, and say what each step is given.

// The kiosks' hours are read just when there's a shift.
claim before sheets.parse(_, uses_hours) {
  any cli.read<Options>(_, _, _, _, _) returned options {
    uses_hours == (options.shift is not none)
  }
}

// The kiosks that were read are held to the command line's depot and radius, and to no others.
claim before radius.refuse_beyond(checked, depot, radius) {
  any cli.read<Options>(_, _, _, _, _) returned options {
    identical(depot, options.depot) and radius == options.radius
  } and any sheets.parse returned parsed { identical(checked, parsed.kiosks) }
}

// The plans are made with the limit, the starting cash and the depot on the command line, and for
// the kiosks that were read.
claim before legacy.old_plan(planned, courier) {
  any cli.read<Options>(_, _, _, _, _) returned options {
    courier.limit == options.limit
      and courier.starting_cash == options.start
      and identical(courier.depot, options.depot)
  } and any sheets.parse returned parsed { identical(planned, parsed.kiosks) }
}

// The search starts from the old planner's plan, reworked if there's a shift or a unit to round to.
claim before search.improve(start) {
  any legacy.old_plan returned plan {
    if start.day.shift is none and start.day.unit == 1 {
      identical(start, plan)
    } else {
      any Plan.reworked(whole, _, _) returned reworked {
        identical(whole, plan) and identical(start, reworked)
      }
    }
  }
}

// The report is given the plan that the search started from, and the one that it found.
claim before report.of_plans(old_plan, new_plan) {
  any search.improve(start) returned found {
    identical(old_plan, start) and identical(new_plan, found)
  }
}

// Both plans keep to the command line's shift, and have none if it gives none.
claim before report.of_plans(old_plan, new_plan) {
  any cli.read<Options>(_, _, _, _, _) returned options {
    new_plan.day.shift == old_plan.day.shift
      and if old_plan.day.shift is some(shift) {
        options.shift == shift.hours
          and shift.speed == (options.speed else 20)
          and shift.stop_minutes == (options.stop_minutes else 10)
      } else {
        options.shift is none
      }
  }
}

// Both plans are rounded to the command line's unit, and every amount in them is a multiple of it.
claim before report.of_plans(old_plan, new_plan) {
  any cli.read<Options>(_, _, _, _, _) returned options {
    old_plan.day.unit == options.round
      and new_plan.day.unit == options.round
      and every stop in old_plan.stops + new_plan.stops { stop.amount % options.round == 0 }
  }
}

// No plan is reported for a day that has a kiosk beyond the radius, whether it's a stop or not.
claim before report.of_plans(old_plan, new_plan) {
  any cli.read<Options>(_, _, _, _, _) returned options {
    every site in old_plan.day.sites + new_plan.day.sites {
      options.depot.metres_to(site.kiosk.place) <= 1000 * options.radius
    }
  }
}

// What's printed is the report, unchanged.
claim before io.write_stdout(output) {
  any report.of_plans returned text { output == text.bytes }
}

data Failure { exit_code: u8, message: Text }

fn read_sheet(file: cli.File, uses_hours: Bool) -> Sheet {
  text = io.read_text(file.path()) catch e { fail Failure { exit_code: 2, message: e.unquoted() } }
  sheets.parse(text, uses_hours) catch e { fail Failure { exit_code: 2, message: "{file}: {e}" } }
}

fn run(options: Options) {
  courier = Courier { depot: options.depot, starting_cash: options.start, limit: options.limit }
  sheet = read_sheet(options.kiosks, uses_hours: options.shift is not none)
  radius.refuse_beyond(sheet.kiosks, options.depot, options.radius) catch e {
    fail Failure { exit_code: 2, message: "{options.kiosks}: {e}" }
  }

  whole_run = legacy.old_plan(sheet.kiosks, courier) catch e {
    fail Failure { exit_code: 1, message: "{e}" }
  }

  // Reworking has each stop move all that it can, which could change the Python's own amounts. With
  // nothing to trim or round, the old plan has to be exactly what the Python gave.
  old_plan = if options.shift is none and options.round == 1 {
    whole_run
  } else {
    whole_run.reworked(options.courier_shift(), options.round)
  }

  output = report.of_plans(old_plan, search.improve(old_plan))
  for column in sheet.missing_hours {
    Log.line("cashrun: {system.unquoted_line("{options.kiosks}")}: {column.warning}")
  }

  io.write_stdout(output) catch e {
    fail Failure { exit_code: 3, message: "the output is incomplete: {e}" }
  }
}

fn main() -> u8 {
  options = cli.read<Options>("cashrun") catch e { return cli.report(e) }
  run(options) catch failure {
    return io.report(failure.exit_code, "cashrun: {system.unquoted_line(failure.message)}")
  }

  0
}
