// Reads the files that the command line names, and writes the grids and the report.
// Only this module uses ports.
import cli
import io
import system { Disk }
import ./choice { Choice }
import ./grid { is_for }
import ./grid_file
import ./lines { Mistake }
import ./machine { Machine }
import ./names { name_key }
import ./order { Order }
import ./past_logs { Batch }
import ./price_list
import ./sample_file
import ./search
import ./summary
import ./together

// Converts mills' price lists into a harvester's length and diameter price grids.
data Options {
  price_lists: PriceLists,  // one file for each mill
  machine: cli.File,        // what the harvester accepts
  logs: cli.File,           // a sample of past logs, as CSV
  out: cli.File,            // where to write the grids, as CSV
  together: Bool,           // choose the grids to suit each other, and show where the logs go
}

type PriceLists = List<cli.File> where it.size > 0, "name at least one price list"

Options is cli.Cli { price_lists as "PRICE_LIST", out as "-o --out" }

data Failure { exit_code: u8, message: Text }

const bad_input: u8 = 1
const cannot_start: u8 = 2
const output_lost: u8 = 3

// `save` is the only way to change a file, and it's never used on an input or after a bad one.
claim never uses files except [files.read, save]

claim before save(options, _) {
  load never failed
    and load_orders never failed
    and any refuse_to_overwrite_inputs(checked) returned _ { identical(checked, options) }
}

// It's used once, and never replaces an ordinary file unless that's empty or has the grids' header.
claim before save(options, _) {
  save never called and was_found_replaceable(options.out.path())
}

spec fn was_found_replaceable(out: Path) -> Bool {
  any io.stat(path) returned found {
    path == out
      and if found is some(stat) and stat.kind is :file and stat.size != 0 {
        was_found_unfollowed(out) or every contents: List<u8> {
          if io.holds(out.display(), contents) { grid_file.has_header(contents) }
        }
      }
  }
}

spec fn was_found_unfollowed(link: Path) -> Bool {
  Disk.save_target(link) returned :same
    and any io.stat_no_follow(path) returned found { path == link and found?.kind == :link }
}

fn load<T: Owned>(file: cli.File, parse: fn(Str) -> T fails Mistake) -> T {
  text = io.read_text(file.path()) catch e {
    fail Failure { exit_code: cannot_start, message: "{e.unquoted()}" }
  }

  parse(text) catch mistake {
    place = if mistake.line is some(line) { "{file.text()}:{line}" } else { file.text() }
    fail Failure { exit_code: bad_input, message: "{place}: {mistake.message}" }
  }
}

fn load_orders(files: [cli.File], harvester: Machine) -> List<Order> {
  var orders = List<Order>(), titles = Set<Text>()
  for file in files {
    for order in load(file, text => price_list.parse(text, harvester.taper)) {
      if not titles.add(name_key(order.title())) {
        message = "{file.text()}: the product '{order.title()}' is listed twice"
        fail Failure { exit_code: bad_input, message }
      }

      orders.push(order)
    }
  }

  orders
}

fn refuse_to_overwrite_inputs(options: Options) {
  claim if succeeds {
    every input in options.price_lists + [options.machine, options.logs] {
      any io.is_same_file(out, other) returned false {
        out == options.out.path() and other == input.path()
      }
    }
  }

  for input in options.price_lists + [options.machine, options.logs] {
    is_input = io.is_same_file(options.out.path(), input.path()) catch e {
      fail Failure { exit_code: cannot_start, message: "{e.unquoted()}" }
    }

    if is_input {
      fail Failure { exit_code: cannot_start, message: "--out would overwrite {input.text()}" }
    }
  }
}

fn refuse_to_overwrite_other_files(out: cli.File) {
  claim if succeeds { was_found_replaceable(out.path()) }

  // A file that can't be read might hold anything.
  is_allowed = is_replaceable(out.path()) catch _ { false }
  if not is_allowed {
    message = "--out would overwrite {out.text()}, which isn't a file of grids"
    fail Failure { exit_code: cannot_start, message }
  }
}

fn is_replaceable(out: Path) -> Bool {
  stat = io.stat(out) else return true
  if stat.kind is not :file or stat.size == 0 or is_unfollowed_link(out) { return true }

  file = io.open(out)
  start = file.read_exact(0, min(file.size(), grid_file.start_size)) else return false
  grid_file.starts_with_header(start)
}

// A save replaces nothing behind a link that it doesn't follow. That's so of /dev/stdout, which
// after `>> log` leads to an ordinary file, but is still written as a stream.
fn is_unfollowed_link(path: Path) -> Bool {
  io.stat_no_follow(path)?.kind == :link and Disk.save_target(path) is :same
}

fn save(options: Options, text: Str) {
  claim never uses files except [io.save_or_print]
  claim before io.save_or_print(path, _) { path == options.out.path() }
  claim if succeeds { io.save_or_print returned _ }

  io.save_or_print(options.out.path(), add => add(text)) catch e {
    fail Failure { exit_code: output_lost, message: "the grids weren't saved: {e.unquoted()}" }
  }
}

fn choose_grids(orders: [Order], harvester: Machine, sample: [Batch], is_together: Bool) -> Choice {
  claim result.plans.size == orders.size
  claim every at, plan in result.plans { is_for(plan.grid, orders[at], harvester) }

  if is_together { return together.choose(orders, harvester, sample) }
  plans = orders.map(order => search.plan(order, harvester, past_logs.logs_for(sample, order)))
  Choice { plans, method: :separately }
}

fn run(options: Options) {
  // `save` gets a grid for each product that was read, on the harvester that was read.
  claim if succeeds { save returned _ }
  claim before save(_, text) {
    any grid_file.write(_) returned written { written == text }
  }

  claim before grid_file.write(grids) {
    any load_orders(_, harvester) returned orders {
      grids.size == orders.size
        and (every i in 0..grids.size { is_for(grids[i], orders[i], harvester) })
        and any load<Machine>(_, _) returned loaded { loaded == harvester }
    }
  }

  // The report is about the same grids.
  claim before summary.full_report(choice, _) {
    any grid_file.write(grids) returned _ { identical(grids, choice.plans.map(plan => plan.grid)) }
  }

  refuse_to_overwrite_inputs(options)
  refuse_to_overwrite_other_files(options.out)
  harvester = load(options.machine, machine.parse)
  orders = load_orders(options.price_lists, harvester)
  sample = load(options.logs, sample_file.parse)
  choice = choose_grids(orders, harvester, sample, options.together)

  // The search can take a minute, so a file may have been put there since.
  refuse_to_overwrite_other_files(options.out)
  save(options, grid_file.write(choice.grids()))
  io.write_stdout(summary.full_report(choice, sample)) catch e {
    message = "the grids were saved, but the report is incomplete: {e.unquoted()}"
    fail Failure { exit_code: output_lost, message }
  }
}

fn main() -> u8 {
  options = cli.read<Options>("cutting-tables", reject_repeats: true) catch e {
    return cli.report(e)
  }

  run(options) catch failure {
    return io.report(failure.exit_code, "cutting-tables: {system.unquoted_line(failure.message)}")
  }

  0
}
