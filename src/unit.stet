// The memory unit, one tick at a time.
//
// The controller has one port and the collecting engine has the other. In a tick, each port reads
// one cell as it stood when the tick began, and may write to that cell. The engine never rests:
//
// 1. Snapshot, in one tick. Every cell in use turns white, and the registers join the mark queue.
// 2. Mark, one queued link in each tick. A white cell turns black, and its links are queued.
// 3. Sweep, one cell in each tick. A cell that's still white is freed.
//
// New cells are black. When the controller stores into a white cell, its own port does the marking:
// the cell turns black, and both of its old links join the barrier queue. So each cell's links are
// queued once in a collection however often they're overwritten, and stores can't prolong marking.
// The heap sizes in sizing.stet depend on that, and on the timings above. A swap is a store that
// also puts the overwritten link in a register.
part unit_rules, unit_pace, unit_queues, proofs/unit, proofs/unit_pace, proofs/unit_queues

import ./bank { Bank, Cell, Color, Port, free_cell }
import ./controller { Link, Op, Register, Side, nil, nil_register }
import ./counting
import ./graph { Graph, Node }
import ./register_file { RegisterFile }

// Links have 32 bits, and one value is nil.
pub const max_cells = 0xffff_ffff

pub type CellCount = Int where 1 <= it <= max_cells

// A number of links for each queue: how many it holds, or how many it has room for.
pub data QueueSizes { mark: Int, barrier: Int } where mark >= 0 and barrier >= 0

pub inline fn QueueSizes.fit_in(self, room: QueueSizes) -> Bool {
  @mark <= room.mark and @barrier <= room.barrier
}

pub type Unit {
  pub readonly heap_size: CellCount,
  registers: RegisterFile,
  cells: Bank,
  freed: List<Link>,
  pub readonly mark_queue: Deque<Link>,
  pub readonly barrier_queue: Deque<Link>,
  black: Color,
  white: Color,
  pub readonly swept: Size,
  pub readonly history: ProofOnly<History>,
}

// What the engine did in a tick.
pub type Action =
  | snapshot
  | mark      // It blackened a cell, and queued its links.
  | skip      // It followed a link to a cell that was already black.
  | give_way  // It left a white cell to the controller, which was storing into it.
  | sweep     // It passed over a cell that was black or free.
  | free      // It freed a white cell.

// What both ports did in a tick. A port that made no access has nil for its cell.
pub data Activity { controller_cell: Link, engine_cell: Link, action: Action }

type Job = snapshot | mark(Link) | sweep(Link)

// All of the cells are free, and the first tick takes a snapshot. It has just the registers that a
// workload names, since the controller's others would stay nil.
pub fn Unit.new(heap_size: CellCount, name_count: Size) -> Unit {
  claim result.is_sound(),
    result.keeps_pace(),
    result.has_short_queues(),
    result.heap_size == heap_size
  claim result.graph() == Graph.empty(name_count)
  claim result.history == History.empty(name_count)

  Unit {
    heap_size,
    registers: RegisterFile(name_count),
    cells: Bank(),
    freed: [],
    mark_queue: Deque(),
    barrier_queue: Deque(),
    black: :even,
    white: :odd,
    swept: heap_size,
    history: proof_only(History.empty(name_count)),
  }
}

// The number of free cells. A cell that's freed in one tick can be allocated in the next.
pub fn Unit.reserve(self) -> Int {
  claim if @is_well_formed() { result == @free_count() } by { counts_free_cells(self) }

  @heap_size + 1 - @cells.end() + @freed.size
}

// The queues here take every link that they're given. It's the run that holds them to their sizes.
pub inline fn Unit.depths(self) -> QueueSizes {
  QueueSizes { mark: @mark_queue.size, barrier: @barrier_queue.size }
}

pub fn Unit.would_stall(self, op: Op) -> Bool {
  claim if @is_well_formed() { result == (op is :allocate(_, _, _) and @free_count() == 0) }

  op is :allocate(_, _, _) and @reserve() == 0
}

pub inline fn Unit.tick(edit self, op: Op) -> Activity {
  require not @would_stall(op)
  proved require @is_sound(), @keeps_pace(), @has_short_queues(), @can_serve(op)

  // Every tick completes, whatever the engine is doing.
  claim never panics
  claim terminates

  // The controller's operation is done, and no link is lost by overwriting it during marking.
  claim is_tick(old self, self, op, result)

  // No cell that the controller can reach is free.
  claim @is_sound()

  // The live cells change just as they would in a memory with no collector.
  claim (old self).graph().leads_to(op, result.controller_cell, @graph())

  // The collection keeps to the timings and counts that the heap was sized by.
  claim @keeps_pace(), @history == history_after(old self, op, result)

  // The queues keep to the bounds that they were sized by.
  claim @has_short_queues()

  // Each port writes to one cell at most.
  claim every link: Link {
    link == result.controller_cell
      or link == result.engine_cell
      or @cell(link) == (old self).cell(link)
  }

  // Each port reads once and writes once at most, and only at the cell that's reported for it.
  claim Bank.read(_, :controller).calls.size <= 1, Bank.write(_, :controller).calls.size <= 1
  claim Bank.read(_, :engine).calls.size <= 1, Bank.write(_, :engine).calls.size <= 1
  claim every Bank.read(_, through, link) returned _ { link == result.cell_at(through) }
  claim every Bank.write(_, through, link, _) returned _ { link == result.cell_at(through) }

  // A read gets the cell as it stood when the tick began, and the ports never write the same cell.
  claim before Bank.read(_, _, _) { Bank.write never called }
  claim if result.controller_cell == result.engine_cell { Bank.write.calls.size <= 1 }

  spec before = self
  activity = @drive_ports(op)
  @history = proof_only(history_after(before, op, activity))
  proof tick_keeps_well_formed(before, self, op, activity)
  prove is_tick(before, self, op, activity)
  proof tick_keeps_sound(before, self, op, activity)
  proof tick_hides_collector(before, self, op, activity)
  proof tick_keeps_pace(before, self, op, activity)
  proof tick_keeps_queues_short(before, self, op, activity)
  activity
}

inline fn Unit.drive_ports(edit self, op: Op) -> Activity {
  proved require @is_sound(), not @would_stall(op)
  claim recycles(old self, self, op, result), @heap_size == old @heap_size, @swept <= @heap_size
  claim does_as_asked(old self, self, op, result.controller_cell)
  claim keeps_to_phases(old self, self, result)
  claim every link: Link { changes_safely(old self, self, op, result, link) }
  claim every link: Link { stays_queued(old self, self, link) }
  claim does_no_extra_work(old self, self, op, result)
  claim moves_few_links(old self, self, op, result)

  match @next_job() {
    :snapshot => {
      @take_snapshot()
      Activity { controller_cell: @serve_controller(op), engine_cell: nil, action: :snapshot }
    }
    :mark(cell) => {
      // The engine reads before the controller writes, since in the hardware they're simultaneous.
      seen = @cells.read(:engine, cell)
      controller_cell = @serve_controller(op)
      is_overwritten = op is :store(_, _, _) | :swap(_, _, _) and controller_cell == cell
      Activity { controller_cell, engine_cell: cell, action: @mark(cell, seen, is_overwritten) }
    }
    :sweep(cell) => {
      seen = @cells.read(:engine, cell)
      controller_cell = @serve_controller(op)
      Activity { controller_cell, engine_cell: cell, action: @sweep(cell, seen) }
    }
  }
}

// Once both queues are empty, the controller can't reach a white cell, so they stay empty until the
// next snapshot.
inline fn Unit.next_job(edit self) -> Job {
  if @barrier_queue.pop_front() is some(cell) { return :mark(cell) }
  if @mark_queue.pop_front() is some(cell) { return :mark(cell) }
  if @swept == @heap_size { return :snapshot }
  @swept += 1
  :sweep(Link(@swept))
}

fn Unit.take_snapshot(edit self) {
  claim every root in @registers.links { root == nil or @mark_queue.items().has(root) }
  claim @mark_queue.items()
    == (old @mark_queue).items() + @registers.links.filter(root => root != nil)

  (@black, @white) = (@white, @black)
  @swept = 0
  for root in @registers.roots() { @mark_queue.push_back(root) }
}

// Only one port may write to a cell in a tick, and the controller never waits. Its barrier has
// queued the same links that the engine read, so the engine loses nothing by giving way.
inline fn Unit.mark(edit self, cell: Link, seen: Cell, is_overwritten: Bool) -> Action {
  if seen.color != @white { return :skip }
  if is_overwritten { return :give_way }
  @cells.write(:engine, cell, Cell { ..seen, color: @black })
  enqueue_links(edit @mark_queue, seen)
  :mark
}

inline fn Unit.sweep(edit self, cell: Link, seen: Cell) -> Action {
  if seen.color != @white { return :sweep }
  @cells.write(:engine, cell, free_cell)
  @freed.push(cell)
  :free
}

inline fn enqueue_links(edit queue: Deque<Link>, cell: Cell) {
  enqueue(edit queue, cell.links[0])
  enqueue(edit queue, cell.links[1])
}

inline fn enqueue(edit queue: Deque<Link>, link: Link) {
  if link != nil { queue.push_back(link) }
}

// Returns the cell that the controller's port accessed, or nil.
inline fn Unit.serve_controller(edit self, op: Op) -> Link {
  // Most ticks are idle, and this is quicker than the match.
  if op is :idle { return nil }
  match op {
    :idle => nil
    :move(to, from) => {
      @registers.set(to, @registers.get(from))
      nil
    }
    :allocate(to, left, right) => {
      cell = @take_free_cell()
      links = [@registers.get(left), @registers.get(right)]
      @cells.write(:controller, cell, Cell { links, color: @black })
      @registers.set(to, cell)
      cell
    }
    :load(to, holder, side) => {
      cell = @registers.get(holder)
      @registers.set(to, @read_held(cell).links[Int(side)])
      cell
    }
    :store(holder, side, from) | :swap(holder, side, from) => {
      cell = @registers.get(holder)
      overwritten = @store(cell, side, @registers.get(from))
      if op is :swap(_, _, _) { @registers.set(from, overwritten) }
      cell
    }
  }
}

// Returns the link that was overwritten.
inline fn Unit.store(edit self, cell: Link, side: Side, link: Link) -> Link {
  seen = @read_held(cell)
  if seen.color == @white { enqueue_links(edit @barrier_queue, seen) }

  var links = seen.links
  links[Int(side)] = link
  @cells.write(:controller, cell, Cell { links, color: @black })
  seen.links[Int(side)]
}

inline fn Unit.take_free_cell(edit self) -> Link { @freed.pop() else Link(@cells.end()) }

inline fn Unit.read_held(self, cell: Link) -> Cell {
  seen = @cells.read(:controller, cell)
  if seen.color == :free { panic("the controller reached a cell that isn't in use") }
  seen
}
