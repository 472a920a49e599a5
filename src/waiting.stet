// The deserted halls whose games are kept, and which of them closes if there are too many.
import shared_state { Table, Visitor }
import ./command { Name }

// Stands for one IPv4 address or one IPv6 /48. It's 0 for a client whose address is unknown.
pub type Address = u64

// A hall counts against the address of the last connection to leave it. Waits are numbered in the
// order in which they begin.
pub data Wait { hall_name: Name, address: Address, number: Int }

pub type WaitingHalls { waits: Table<Name, Wait> = Table(), next_number: Int = 0 }

pub fn WaitingHalls.new() -> WaitingHalls { WaitingHalls {} }

pub fn WaitingHalls.visit(edit self, edit visitor: Visitor) { @waits.visit(edit visitor) }

pub fn WaitingHalls.size(self) -> Size { @waits.size() }

pub fn WaitingHalls.add(edit self, hall_name: Name, address: Address) {
  @waits.put(hall_name, Wait { hall_name, address, number: @next_number })
  @next_number += 1
}

// Does nothing if the hall isn't waiting.
pub fn WaitingHalls.remove(edit self, hall_name: Name) { @waits.remove(hall_name) }

pub fn WaitingHalls.longest_first(self) -> List<Wait> {
  var waits = List<Wait>()
  @waits.each((_, wait) => waits.push(wait))
  waits.sort_by_int(wait => wait.number)
  waits
}

// The hall that has waited longest, among those of the addresses that have the most. At least one
// has to be waiting.
pub fn WaitingHalls.next_to_close(self) -> Name {
  waits = @longest_first()
  waits[first_of_the_most(waits.map(wait => wait.address))].hall_name
}

// The first place in the list whose address appears at least as often as any other.
fn first_of_the_most(addresses: [Address]) -> Size {
  require not addresses.is_empty()
  claim result < addresses.size
  spec most = times_in(addresses, addresses[result])
  claim every address in addresses { times_in(addresses, address) <= most }
  claim every address in addresses[..result] { times_in(addresses, address) < most }

  var counts = Map<Address, Int>()
  for at, address in addresses {
    invariant every known: Address {
      (counts.get(known) else 0) == times_in(addresses[..at], known)
    }

    counts.increment(address)
  }

  addresses.find_max_by(address => counts[address]) else panic("the list isn't empty")
}

spec fn times_in(addresses: [Address], address: Address) -> Int {
  addresses.count(other => other == address)
}
