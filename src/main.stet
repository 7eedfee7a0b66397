// Reads the files that the command line names, and writes the grids and the report.
// Only this module uses ports.
import cli
import io
import system
import unicode
import ./grid_file
import ./lines { Mistake }
import ./machine { Machine }
import ./order { Order }
import ./past_logs
import ./price_list
import ./search
import ./summary

// Converts mills' price lists into a harvester's length and diameter price grids.
data Options {
  price_lists: PriceLists,  // one file for each mill
  machine: cli.File,        // what the harvester accepts
  logs: cli.File,           // a sample of past logs, as CSV
  out: cli.File,            // where to write the grids, as CSV
}

type PriceLists = List<cli.File> where it.size > 0, "name at least one price list"

Options is cli.Cli { price_lists as "PRICE_LIST", out as "-o --out" }

data Failure { exit_code: u8, message: Text }

const bad_input: u8 = 1
const cannot_start: u8 = 2
const output_lost: u8 = 3

fn load<T: Owned>(file: cli.File, parse: fn(Str) -> T fails Mistake) -> T {
  text = io.read_text(file.path()) catch e {
    fail Failure { exit_code: cannot_start, message: "{e.unquoted()}" }
  }

  parse(text) catch mistake {
    place = if mistake.line is some(line) { "{file.text()}:{line}" } else { file.text() }
    fail Failure { exit_code: bad_input, message: "{place}: {mistake.message}" }
  }
}

fn load_orders(files: [cli.File], harvester: Machine) -> List<Order> {
  var orders = List<Order>(), titles = Set<Text>()
  for file in files {
    for order in load(file, text => price_list.parse(text, harvester.taper)) {
      if not titles.add(unicode.name_key(order.title())) {
        message = "{file.text()}: the product '{order.title()}' is listed twice"
        fail Failure { exit_code: bad_input, message }
      }

      orders.push(order)
    }
  }

  orders
}

fn refuse_to_overwrite_inputs(options: Options) {
  for input in options.price_lists + [options.machine, options.logs] {
    is_input = io.is_same_file(options.out.path(), input.path()) catch e {
      fail Failure { exit_code: cannot_start, message: "{e.unquoted()}" }
    }

    if is_input {
      fail Failure { exit_code: cannot_start, message: "--out would overwrite {input.text()}" }
    }
  }
}

fn run(options: Options) {
  refuse_to_overwrite_inputs(options)
  harvester = load(options.machine, machine.parse)
  orders = load_orders(options.price_lists, harvester)
  sample = load(options.logs, past_logs.parse)
  plans = orders.map(order => search.plan(order, harvester, past_logs.logs_for(sample, order)))

  grids = grid_file.write(plans.map(plan => plan.grid))
  io.save_or_print(options.out.path(), add => add(grids)) catch e {
    fail Failure { exit_code: output_lost, message: "the grids weren't saved: {e.unquoted()}" }
  }

  io.write_stdout(summary.full_report(plans, sample)) catch e {
    message = "the grids were saved, but the report is incomplete: {e.unquoted()}"
    fail Failure { exit_code: output_lost, message }
  }
}

fn main() -> u8 {
  options = cli.read<Options>("cutting-tables") catch e { return cli.report(e) }
  run(options) catch failure {
    return io.report(failure.exit_code, "cutting-tables: {system.unquoted_line(failure.message)}")
  }

  0
}
