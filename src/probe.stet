// Asking of many sets of machines whether they have any of the same few.
import bitset { BitSet }

// `has_any` goes through a word for every 64 machines of the cluster, however small the job is. So
// this has a list too, if that's much shorter.
pub type Probe { pub readonly machines: BitSet, few: List<Size>? }
  claim if @few is some(listed) {
    every machine: Int {
      @machines.has(machine) == any item in listed { item == machine }
    }
  }

pub fn Probe.of(take machines: BitSet) -> Probe {
  claim identical(result.machines, old machines)

  few = if machines.count() <= machines.key().size / 4 { machines.list() } else { none }
  Probe { machines, few }
}

pub fn Probe.meets(self, other: BitSet) -> Bool {
  claim result == any machine: Int { @machines.has(machine) and other.has(machine) }

  listed = @few else return other.has_any(@machines)
  listed.any(machine => other.has(machine))
}

test "a probe meets a set just when they have a machine in common" (mine: List<u16>, other: u16) {
  probe = Probe.of(BitSet.of(mine.map(machine => Size(machine))))
  expect probe.meets(BitSet.of([other])) == mine.has(other)
  for machine in mine { expect probe.meets(BitSet.of([other, machine])) }
}
