// A plain memory for tests to compare with. It never reuses a cell, and traces whenever it's asked.
import random
import ./controller { Op, Register, Side }
import ./workload { Step, Workload }

pub data PlainMemory { registers: List<Int?>, cells: List<[Int?; 2]> = [] }

pub fn PlainMemory.new(name_count: Size) -> PlainMemory {
  PlainMemory { registers: List.filled(name_count + 1, none) }
}

// Returns false, and changes nothing, if the operation goes through nil.
pub fn PlainMemory.apply(edit self, op: Op) -> Bool {
  match op {
    :idle => {}
    :move(to, from) => @registers[to] = @registers[from]
    :allocate(to, left, right) => {
      @cells.push([@registers[left], @registers[right]])
      @registers[to] = @cells.size - 1
    }
    :load(to, holder, side) => {
      cell = @registers[holder] else return false
      @registers[to] = @cells[cell][Int(side)]
    }
    :store(holder, side, from) => {
      cell = @registers[holder] else return false
      @cells[cell][Int(side)] = @registers[from]
    }
    :swap(holder, side, other) => {
      cell = @registers[holder] else return false
      swap(edit @cells[cell][Int(side)], edit @registers[other])
    }
  }

  true
}

pub fn PlainMemory.live(self) -> Int {
  var reached = Set<Int>(), pending = copy @registers
  while pending.pop() is some(link) {
    if link is some(cell) and not reached.has(cell) {
      reached.add(cell)
      pending.extend(@cells[cell])
    }
  }

  reached.size
}

// Favors the operations that build linked structures over those that drop them.
pub fn random_op(edit rng: random.Rng, name_count: Size, may_swap: Bool = false) -> Op {
  named = Register(rng.between(1, name_count))
  first = Register(rng.between(0, name_count))
  second = Register(rng.between(1, name_count))
  side = Side.all[rng.below(2)]
  if may_swap and rng.chance(0.25) { return :swap(named, side, second) }
  match rng.below(10) {
    0 => :idle
    1 => :move(named, first)
    2..=4 => :allocate(named, first, second)
    5..=6 => :load(named, second, side)
    else => :store(named, side, first)
  }
}

// Draws `length` lines. One that goes through nil is kept with a chance of `nil_chance`, and
// otherwise leaves a gap in the line numbers.
pub fn random_steps(
  edit rng: random.Rng,
  name_count: Size,
  length: Int,
  may_swap: Bool = false,
  nil_chance: F64 = 0.0,
) -> List<Step> {
  var memory = PlainMemory(name_count), steps = List<Step>()
  for line in 1..=length {
    op = random_op(edit rng, name_count, may_swap)
    ticks = if op == Op.idle { rng.between(1, 12) } else { 1 }
    if memory.apply(op) or (nil_chance > 0.0 and rng.chance(nil_chance)) {
      steps.push(Step { op, ticks, line })
    }
  }

  steps
}

pub fn workload_of(steps: [Step], name_count: Size) -> Workload {
  Workload {
    register_names: List.filled_by(name_count, index => "r{index + 1}"),
    allows_swap: steps.any(step => step.op is :swap(_, _, _)),
    code: steps.map(step => :step(step)),
  }
}
