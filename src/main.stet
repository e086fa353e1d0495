// nostall [WORKLOAD]
//
// Sizes a heap and queues for a workload's limits, runs the workload, and reports what happened.
import cli
import io
import system
import ./controller { RegisterCount }
import ./design { Design }
import ./outcome { Outcome, simulate }
import ./parser
import ./report
import ./simulation { is_overflow, is_stall }
import ./sizing { Limits, Rate, Sizes }
import ./trace { TickRange }
import ./unit { CellCount, QueueSizes, max_cells }
import ./verdict { Verdict }
import ./workload { Workload }

const trace_buffer_bytes = 1 << 16

type LinkCount = Int where 1 <= it <= 1_000_000_000_000

// Sizes the heap and queues of a two-port collecting memory, and runs a workload in it tick by
// tick. It reads standard input if no workload is named.
data Options {
  workload: cli.File?,
  live: CellCount?,  // the most live cells, in place of the workload's own limit
  rate: Rate?,       // at most A allocations in any W ticks, in place of the workload's own limit
  // how many registers the controller has, in place of the workload's own count
  registers: RegisterCount?,
  heap: CellCount?,           // run with this many cells, in place of the safe size
  mark_queue: LinkCount?,     // give the mark queue this many links, in place of the safe size
  barrier_queue: LinkCount?,  // give the barrier queue this many links, in place of the safe size
  memory: Bool,               // show how many bits the unit takes
  trace: TickRange?,          // show what both ports do in these ticks
}

Options is cli.Cli {
  workload as "WORKLOAD",
  live as "--live CELLS",
  rate as "--rate A/W",
  registers as "--registers COUNT",
  heap as "--heap CELLS",
  mark_queue as "--mark-queue LINKS",
  barrier_queue as "--barrier-queue LINKS",
  trace as "--trace FIRST-LAST"
}

table Exit    | code: u8 {
  clean       | 0
  offense     | 1
  refused     | 2
  stall       | 3
  output_lost | 4
  overflow    | 5
}

// Why a run couldn't begin.
data Refusal { message: Text }

fn read_workload(file: cli.File?) -> Workload fails Refusal {
  claim if succeeds { result.is_valid() }

  bytes = io.reader_or_stdin(file?.path()).read_all() catch e { fail Refusal { message: "{e}" } }
  parser.parse(bytes.utf8_lossy()) catch e {
    fail Refusal { message: "line {e.line}: {e.problem.message}" }
  }
}

fn choose_design(options: Options, workload: Workload) -> Design fails Refusal {
  proved require workload.is_valid()
  claim if succeeds { result.suits(workload) }

  // An option takes the place of the workload's own line, or of a safe size.
  claim if succeeds {
    result.limits.live == (options.live else workload.live)
      and result.limits.rate == (options.rate else workload.rate)
      and result.register_count
        == (options.registers else workload.declared_registers else workload.register_names.size)
      and result.in_use.heap == (options.heap else result.safe.heap)
      and result.in_use.queues.mark == (options.mark_queue else result.safe.queues.mark)
      and result.in_use.queues.barrier == (options.barrier_queue else result.safe.queues.barrier)
  }

  live = options.live else workload.live else fail Refusal {
    message: "there's no live limit: add a line such as 'live 100', or pass --live",
  }

  rate = options.rate else workload.rate else fail Refusal {
    message: "there's no rate limit: add a line such as 'rate 1/10', or pass --rate",
  }

  name_count = workload.register_names.size
  given_count = options.registers else workload.declared_registers
  register_count = given_count else name_count
  if name_count > register_count {
    fail Refusal {
      message: "the workload names {name_count.with_commas()} registers, "
        + "but the controller has only {register_count.with_commas()}",
    }
  }

  limits = Limits { live, rate }
  heap = sizing.safe_heap(limits, register_count) else fail Refusal {
    message: "these limits need more than the {max_cells.with_commas()} cells that links can address",
  }

  safe = Sizes { heap, queues: sizing.safe_queues(live, register_count, workload.allows_swap) }
  Design {
    limits,
    register_count,
    is_register_count_given: given_count is not none,
    safe,
    in_use: options.sizes_or(safe),
  }
}

fn Options.sizes_or(self, safe: Sizes) -> Sizes {
  Sizes {
    heap: @heap else safe.heap,
    queues: QueueSizes {
      mark: @mark_queue else safe.queues.mark,
      barrier: @barrier_queue else safe.queues.barrier,
    },
  }
}

// Prints each section of the report in turn.
fn print_report(workload: Workload, design: Design, options: Options) -> Verdict {
  proved require design.suits(workload)

  // The figures and the verdict are the ones that `simulate` found, worded for the same design.
  claim before report.describe_run(described, found) {
    described == design and was_simulated(workload, design, found)
  }

  claim before report.describe_verdict(described, verdict) {
    described == design
      and last report.describe_run(_, found) returned _
      and verdict == found.verdict
  }

  claim if succeeds { report.describe_verdict(_, result) called }

  // A workload is refused here if it has no ticks, and only then. It gets no trace or verdict.
  claim if fails Refusal(_) { workload.ends_by(0) }
  claim if workload.ends_by(0) {
    fails and simulate_with_trace never called and report.describe_verdict never called
  }

  claim if io.write_stdout failed _ { fails io.Error(_) }

  io.write_stdout(report.describe_design(design, workload.allows_swap))
  if options.memory { io.write_stdout(report.describe_memory(design)) }
  if workload.has_no_ticks() {
    fail Refusal { message: "nothing to run: the workload lasts for no ticks" }
  }

  found = if options.trace is some(shown) {
    simulate_with_trace(workload, design, shown)
  } else {
    simulate(workload, design, (_, _, _, _) => {})
  }

  io.write_stdout(report.describe_run(design, found))
  io.write_stdout(report.describe_verdict(design, found.verdict))
  found.verdict
}

fn simulate_with_trace(workload: Workload, design: Design, shown: TickRange) -> Outcome {
  proved require design.suits(workload), not workload.ends_by(0)
  claim if succeeds { was_simulated(workload, design, result) }
  claim if io.write_stdout failed _ { fails io.Error(_) }

  var buffer = trace.heading()
  found = simulate(workload, design, (tick, step, activity, memory) => {
    if shown.first <= tick <= shown.last {
      buffer.add(trace.line(workload.register_names, tick, step, activity, memory))
      if buffer.size >= trace_buffer_bytes or tick == shown.last {
        io.write_stdout(buffer)
        buffer.clear()
      }
    }
  })

  io.write_stdout(buffer + "\n")
  found
}

spec fn was_simulated(workload: Workload, design: Design, found: Outcome) -> Bool {
  last simulate(its_workload, its_design, _) returned its_outcome
    and identical(its_workload, workload)
    and its_design == design
    and its_outcome == found
}

fn exit_for(verdict: Verdict) -> Exit {
  claim (result == :offense) == (verdict.offense() is not none)
  claim if result == :stall { is_stall(verdict.halt()) }
  claim if result == :overflow { is_overflow(verdict.halt()) }

  match verdict {
    :ok => :clean
    :offended(_, _) => :offense
    :halted(halt) => match halt.cause {
      :stall => :stall
      :overflow(_) => :overflow
    }
  }
}

fn complain(exit: Exit, message: Str) -> u8 {
  io.report(exit.code, "nostall: {system.unquoted_line(message)}")
}

fn main() -> u8 {
  // Lost output has its own exit code. The Console can't report a loss, so nothing prints by it.
  claim if io.write_stdout failed _ { result == 4 }
  claim Console.print never called and Console.line never called

  {
    options = cli.read<Options>("nostall", prints_help: false) catch e {
      if e.reason is not :help { return cli.report(e) }
      io.write_stdout(e.help.map(line => "{line}\n").join(""))
      return Exit.clean.code
    }

    workload = read_workload(options.workload)
    design = choose_design(options, workload)
    exit_for(print_report(workload, design, options)).code
  } catch failure {
    match failure {
      Refusal(refusal) => complain(:refused, refusal.message)
      io.Error(e) => complain(:output_lost, "the output is incomplete: {e}")
    }
  }
}
