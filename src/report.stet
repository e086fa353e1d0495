// Words the outcome of a run for the designer.
import ./audit { Offense }
import ./design { Design }
import ./outcome { Outcome }
import ./simulation { Halt }
import ./sizing { Limits, link_bits, max_marking_ticks }
import ./verdict { Verdict }

const color_bits = 2
const ok_line = "OK: the workload kept to its limits, and never stalled.\n"

pub fn describe_design(design: Design, allows_swap: Bool) -> Text {
  rate = design.limits.rate
  caveat = if design.is_register_count_given {
    ""
  } else {
    ", as named (more would need larger sizes)"
  }

  var rows: List<(Str, Text)> = [
    ("live limit", cells(design.limits.live)),
    ("rate limit", "{rate.allocations.with_noun("allocation")} in any {ticks(rate.ticks)}"),
    ("registers", design.register_count.with_commas() + caveat),
  ]

  if allows_swap { rows.push(("swap", "allowed")) }
  section(
    "Design",
    rows + [
      ("safe heap", cells(design.safe.heap)),
      ("safe mark queue", links(design.safe.queues.mark)),
      ("safe barrier queue", links(design.safe.queues.barrier)),
    ],
  )
}

pub fn describe_memory(design: Design) -> Text {
  link = link_bits(design.in_use.heap)
  var parts: List<(Str, Int)> = [
    ("heap", design.in_use.heap * (2 * link + color_bits)),
    ("free list", design.in_use.heap * link),
    ("mark queue", design.in_use.queues.mark * link),
    ("barrier queue", design.in_use.queues.barrier * link),
    ("registers", design.register_count * link),
  ]

  parts.push(("total", parts.sum(((_, bits)) => bits)))
  section(
    "Memory with {link}-bit links",
    parts.map(((label, bits)) => (label, bits.with_noun("bit"))),
  )
}

pub fn describe_run(design: Design, found: Outcome) -> Text {
  run = found.run
  marking_bound = max_marking_ticks(design.limits.live, design.register_count)
  conflicts = run.conflicts
  reserve_tick = run.smallest_reserve_tick
  when = if reserve_tick == 0 { "" } else { ", at tick {reserve_tick.with_commas()}" }
  section("Run with {cells(design.in_use.heap)}", [
    ("ticks", run.ticks.with_commas()),
    ("allocated", cells(run.allocations)),
    ("freed", cells(run.freed)),
    ("most live", cells(found.most_live)),
    ("collections begun", run.collections.with_commas()),
    (
      "longest marking",
      "{ticks(run.longest_marking)}, of {marking_bound.with_commas()} allowed for",
    ),
    ("deepest mark queue", depth(run.deepest_mark_queue, design.in_use.queues.mark)),
    ("deepest barrier queue", depth(run.deepest_barrier_queue, design.in_use.queues.barrier)),
    ("port conflicts", conflicts.total().with_commas()),
    ("  store while marking", conflicts.stores_while_marking.with_commas()),
    ("  load while marking", conflicts.loads_while_marking.with_commas()),
    ("  while sweeping", conflicts.while_sweeping.with_commas()),
    ("smallest free reserve", "{cells(run.smallest_reserve)}{when}"),
  ])
}

pub fn describe_verdict(design: Design, verdict: Verdict) -> Text {
  spec is_ok = verdict is :ok

  // A bare "OK" can be built on.
  claim if is_ok {
    (result == ok_line)
      == (design.in_use.heap >= design.safe.heap
        and design.safe.queues.fit_in(design.in_use.queues))
  }

  // Only an "OK" warns, and of just the sizes that are too small.
  claim (warning("heap", _) called) == (is_ok and design.in_use.heap < design.safe.heap)
  claim (warning("mark queue", _) called)
    == (is_ok and design.in_use.queues.mark < design.safe.queues.mark)
  claim (warning("barrier queue", _) called)
    == (is_ok and design.in_use.queues.barrier < design.safe.queues.barrier)
  claim every warning(_, _) returned line { result.contains(line) }

  match verdict {
    :ok => describe_pass(design)
    :halted(halt) => describe_halt(halt, design)
    :offended(offense, earlier_halt) => {
      halt_lines = earlier_halt.map(halt => describe_halt(halt, design)) else ""
      "{halt_lines}{describe_offense(offense, design.limits)}\n"
    }
  }
}

// Below a safe size, a pass may not survive a larger heap, or a start that's one tick later.
fn describe_pass(design: Design) -> Text {
  (room, safe) = (design.in_use.queues, design.safe.queues)
  var lines: Text = ok_line
  if design.in_use.heap < design.safe.heap { lines.add(warning("heap", cells(design.safe.heap))) }
  if room.mark < safe.mark { lines.add(warning("mark queue", links(safe.mark))) }
  if room.barrier < safe.barrier { lines.add(warning("barrier queue", links(safe.barrier))) }
  lines
}

fn warning(part: Str, safe_size: Str) -> Text {
  "WARNING: the {part} is below its safe size of {safe_size}, so this OK holds for this run only.\n"
}

fn describe_halt(halt: Halt, design: Design) -> Text {
  at = place(halt.tick, halt.line)
  match halt.cause {
    :stall => "STALL at {at}: no cell is free. The safe heap is {cells(design.safe.heap)}.\n"
    :overflow(needed) => {
      (room, safe) = (design.in_use.queues, design.safe.queues)
      describe_overflow(at, "mark", needed.mark, room.mark, safe.mark)
        + describe_overflow(at, "barrier", needed.barrier, room.barrier, safe.barrier)
    }
  }
}

// Returns nothing for a queue that has room.
fn describe_overflow(at: Str, queue: Str, needed: Int, room: Int, safe: Int) -> Text {
  if needed <= room { return "" }
  "OVERFLOW at {at}: the {queue} queue needs {links(needed)}. Its safe size is {links(safe)}.\n"
}

fn describe_offense(offense: Offense, limits: Limits) -> Text {
  at = place(offense.tick, offense.line)
  match offense.fault {
    :too_many_live => "LIVE LIMIT EXCEEDED at {at}: {cells(limits.live + 1)} are live."
    :too_fast(since) => {
      count = (limits.rate.allocations + 1).with_noun("allocation")
      "RATE LIMIT EXCEEDED at {at}: {count} in {ticks(offense.tick - since + 1)}."
    }
    :through_nil => "NIL LINK at {at}: the register doesn't hold a cell."
  }
}

fn section(title: Str, rows: [(Str, Text)]) -> Text {
  var text = "{title}\n"
  for (label, value) in rows { text.add("  {label.pad_end(23)}{value}\n") }
  text + "\n"
}

fn place(tick: Int, line: Int) -> Text { "tick {tick.with_commas()}, line {line}" }

fn depth(deepest: Int, room: Int) -> Text { "{links(deepest)}, of {room.with_commas()}" }

fn cells(count: Int) -> Text { count.with_noun("cell") }

fn links(count: Int) -> Text { count.with_noun("link") }

fn ticks(count: Int) -> Text { count.with_noun("tick") }
