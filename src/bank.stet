// The unit's cells. They're private to this module, so the only way to one is through a port, and
// the unit's claims can count the accesses.
import ./controller { Link, nil }

// `even` and `odd` take turns at meaning black, so a snapshot whitens every cell without an access.
pub type Color = free | even | odd

pub data Cell { links: [Link; 2], color: Color }

pub const free_cell = Cell { links: [nil, nil], color: :free }

pub type Port = controller | engine

// Indexed by Link. Cells past the end have never been used, and take none of the host's memory.
pub type Bank { cells: List<Cell> }

pub fn Bank.new() -> Bank { Bank { cells: [free_cell] } }

// The first cell that has never been used.
pub inline fn Bank.end(self) -> Size { @cells.size }

pub inline fn Bank.read(self, _through: Port, link: Link) -> Cell {
  if link < @cells.size { @cells[link] } else { free_cell }
}

pub inline fn Bank.write(edit self, _through: Port, link: Link, cell: Cell) {
  proved require link <= @end()

  if link < @cells.size { @cells[link] = cell } else { @cells.push(cell) }
}

// Lets a claim look at a cell without an access.
pub spec fn Bank.at(self, link: Int) -> Cell {
  if 0 <= link < @cells.size { @cells[link] } else { free_cell }
}
