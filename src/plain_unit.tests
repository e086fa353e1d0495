// The unit as README.md describes it, for tests to compare with. It shares no code with the real
// one: a snapshot visits every cell to whiten it, and the free cells are a plain stack.
import ./controller { Link, Op, nil }
import ./unit { Action, Activity }

// What was done in a tick, and the depths and reserve at its end.
pub data Tick { op: Op, activity: Activity, mark_depth: Int, barrier_depth: Int, reserve: Int }

pub fn Tick.is_marking(self) -> Bool { @activity.action is :mark | :skip | :give_way }

type Shade = free | white | black

pub type PlainUnit {
  registers: List<Link>,
  links: List<[Link; 2]>,
  shades: List<Shade>,
  free_cells: List<Link>,
  marks: List<Link> = [],
  barrier: List<Link> = [],
  unswept: List<Link> = [],
}

pub fn PlainUnit.new(heap_size: Size, name_count: Size) -> PlainUnit {
  PlainUnit {
    registers: List.filled(name_count + 1, nil),
    links: List.filled(heap_size + 1, [nil, nil]),
    shades: List.filled(heap_size + 1, Shade.free),
    free_cells: List.filled_by(heap_size, index => Link(heap_size - index)),
  }
}

// Returns none if the operation stalls.
pub fn PlainUnit.tick(edit self, op: Op) -> Tick? {
  if op is :allocate(_, _, _) and @free_cells.is_empty() { return none }
  (engine_cell, planned) = @plan()
  links_seen = @links[engine_cell]
  controller_cell = @serve(op)
  is_overwritten = op is :store(_, _, _) | :swap(_, _, _) and controller_cell == engine_cell
  action = if planned == :mark and is_overwritten { Action.give_way } else { planned }
  if action == :mark {
    @shades[engine_cell] = :black
    @marks.append(without_nil(links_seen))
  } else if action == :free {
    @shades[engine_cell] = :free
    @free_cells.push(engine_cell)
  }

  Tick {
    op,
    activity: Activity { controller_cell, engine_cell, action },
    mark_depth: @marks.size,
    barrier_depth: @barrier.size,
    reserve: @shades[1..].count(shade => shade == :free),
  }
}

// Decides what the engine will do, from the memory as it stands when the tick begins.
fn PlainUnit.plan(edit self) -> (Link, Action) {
  if not (@barrier.is_empty() and @marks.is_empty()) {
    cell = if @barrier.is_empty() { @marks.remove(0) } else { @barrier.remove(0) }
    return (cell, if @shades[cell] == :white { :mark } else { :skip })
  }

  if not @unswept.is_empty() {
    cell = @unswept.remove(0)
    return (cell, if @shades[cell] == :white { :free } else { :sweep })
  }

  @shades = @shades.map(shade => if shade == :free { Shade.free } else { Shade.white })
  @marks = without_nil(@registers)
  @unswept = List.filled_by(@shades.size - 1, index => Link(index + 1))
  (nil, :snapshot)
}

fn PlainUnit.serve(edit self, op: Op) -> Link {
  match op {
    :idle => nil
    :move(to, from) => {
      @registers[to] = @registers[from]
      nil
    }
    :allocate(to, left, right) => {
      cell = @free_cells.pop() else panic("a stall has been ruled out")
      @shades[cell] = :black
      @links[cell] = [@registers[left], @registers[right]]
      @registers[to] = cell
      cell
    }
    :load(to, holder, side) => {
      cell = @registers[holder]
      @registers[to] = @links[cell][Int(side)]
      cell
    }
    :store(holder, side, from) => {
      cell = @registers[holder]
      if @shades[cell] == :white { @barrier.append(without_nil(@links[cell])) }
      @shades[cell] = :black
      @links[cell][Int(side)] = @registers[from]
      cell
    }
    :swap(holder, side, other) => {
      link = @links[@registers[holder]][Int(side)]
      cell = @serve(:store(holder, side, other))
      @registers[other] = link
      cell
    }
  }
}

fn without_nil(links: [Link]) -> List<Link> { links.filter(link => link != nil) }
