// The controller's registers. A workload may name any number of them, and a small heap takes a
// snapshot every few ticks, so the host finds the roots without looking at those that hold nil.
import ./controller { Link, Register, nil, nil_register }

// `links` is indexed by Register, and `filled` has the registers that hold a cell.
pub type RegisterFile { pub readonly links: List<Link>, filled: Set<Size> }
  claim every register in @filled { register < @links.size }
  claim every register, link in @links { @filled.has(register) == (link != nil) }

pub fn RegisterFile.new(name_count: Size) -> RegisterFile {
  RegisterFile { links: List.filled(name_count + 1, nil), filled: Set() }
}

pub inline fn RegisterFile.get(self, register: Register) -> Link { @links[register] }

pub inline fn RegisterFile.set(edit self, register: Register, link: Link) {
  require register != nil_register

  previous = replace(edit @links[register], link)
  if previous == nil and link != nil { @filled.add(register) }
  if previous != nil and link == nil { @filled.swap_remove(register) }
}

// The links that aren't nil, in the order of their registers.
pub fn RegisterFile.roots(self) -> List<Link> {
  claim result == @links.filter(link => link != nil)

  var filled = @filled.keys()
  filled.sort()
  proof picks_the_roots(@links, filled, @links.size)
  filled.map(register => @links[register])
}

// The registers below `end` that hold a cell, in ascending order, pick out what a filter would.
proof fn picks_the_roots(links: [Link], filled: [Size], end: Int) {
  require 0 <= end <= links.size
  require every j in 0..filled.size {
    every i in 0..j { filled[i] < filled[j] }
  }

  require every register in filled { register < end and links[register] != nil }
  require every register in 0..end { links[register] == nil or filled.has(register) }
  decreases end
  claim filled.map(register => links[register]) == links[..end].filter(link => link != nil)

  if end > 0 {
    picks_the_roots(links, filled[..filled.size - Int(links[end - 1] != nil)], end - 1)
  }
}
