// What the controller can ask of a memory in one tick.

// The address of a cell. Cells are numbered from 1, so that 0 can be nil.
pub type Link = u32

pub const nil: Link = 0

// The controller's registers hold links, and are the collector's roots. They're numbered from 1.
pub type Register = u32

// How many registers a designer can say that the controller has.
pub type RegisterCount = Int where 1 <= it <= 0xffff_ffff

// This register always holds nil. It can be read, but is never written.
pub const nil_register: Register = 0

pub type Side = left | right

pub type Op =
  | idle
  | move(to: Register, from: Register)
  | allocate(to: Register, left: Register, right: Register)
  | load(to: Register, cell: Register, side: Side)
  | store(cell: Register, side: Side, from: Register)
  | swap(cell: Register, side: Side, other: Register)

// The operation names only these registers and the nil register, and doesn't set the nil register.
pub spec fn Op.fits(self, name_count: Int) -> Bool {
  match self {
    :idle => true
    :move(to, from) | :load(to, from, _) => 1 <= to <= name_count and from <= name_count
    :allocate(to, left, right) => 1 <= to <= name_count and max(left, right) <= name_count
    :store(holder, _, from) => max(holder, from) <= name_count
    :swap(holder, _, other) => 1 <= other <= name_count and holder <= name_count
  }
}

pub spec fn Op.allocates(self) -> Bool { self is :allocate(_, _, _) }

pub spec fn Op.swaps(self) -> Bool { self is :swap(_, _, _) }

// To the engine, a swap is a store.
pub spec fn Op.stores(self) -> Bool { self is :store(_, _, _) | :swap(_, _, _) }
