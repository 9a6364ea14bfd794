// How many machines a set has. Proofs know nothing of BitSet's own count, so this one stands in.
import bitset { BitSet }

pub spec fn size_of(machines: BitSet) -> Int {
  opaque

  claim result >= 0
  claim if result > 0 {
    any machine: Int { machines.has(machine) }
  }

  size_below(machines, bound(machines))
}

spec fn size_below(machines: BitSet, limit: Int) -> Int {
  range_list(0, limit).count(machine => machines.has(machine))
}

// Every machine in the set is below this.
spec fn bound(machines: BitSet) -> Int { 64 * machines.key().size }

pub fn count(machines: BitSet) -> Size {
  claim result == size_of(machines)

  var total = 0
  for index, word in machines.key() {
    invariant total == size_below(machines, 64 * index)

    proof word_is_counted(machines, index)
    total += word.count_ones()
  }

  total
}

expect count(BitSet.new()) == 0 and count(BitSet.of([0, 63, 64, 200])) == 4

proof fn ones_are_bits(word: u64) {
  claim word.count_ones() == range_list(0, 64).count(bit => has_bit(word, bit))
}

proof fn word_is_counted(machines: BitSet, index: Int) {
  require 0 <= index < machines.key().size
  claim size_below(machines, 64 * index + 64)
    == size_below(machines, 64 * index) + machines.key()[index].count_ones()

  word = machines.key()[index]
  ones_are_bits(word)
  prove every bit in 0..64 { machines.has(64 * index + bit) == has_bit(word, bit) }
  prove every bits in 0..65 {
    size_below(machines, 64 * index + bits)
      == size_below(machines, 64 * index) + range_list(0, bits).count(bit => has_bit(word, bit))
  }
}

proof fn any_bound_will_do(machines: BitSet, limit: Int) {
  require limit >= bound(machines)
  claim size_of(machines) == size_below(machines, limit)

  prove every machine: Int {
    if machines.has(machine) { machine < bound(machines) }
  }
}

pub proof fn all_are_counted(machines: BitSet, machine_count: Size) {
  require every machine: Int { machines.has(machine) == (0 <= machine < machine_count) }
  claim size_of(machines) == machine_count

  limit = max(bound(machines), machine_count)
  prove every below in 0..limit + 1 { size_below(machines, below) == min(below, machine_count) }
}

pub proof fn part_is_no_larger(part: BitSet, whole: BitSet) {
  require every machine: Int {
    if part.has(machine) { whole.has(machine) }
  }

  claim size_of(part) <= size_of(whole)

  limit = max(bound(part), bound(whole))
  any_bound_will_do(part, limit)
  any_bound_will_do(whole, limit)
}

pub proof fn parts_add_up(first: BitSet, second: BitSet, whole: BitSet) {
  require every machine: Int {
    Int(first.has(machine)) + Int(second.has(machine)) == Int(whole.has(machine))
  }

  claim size_of(first) + size_of(second) == size_of(whole)

  limit = max(max(bound(first), bound(second)), bound(whole))
  any_bound_will_do(first, limit)
  any_bound_will_do(second, limit)
  any_bound_will_do(whole, limit)
}

pub proof fn list_has_its_size(machines: BitSet, listed: [Size]) {
  require every machine: Int {
    machines.has(machine) == any item in listed { item == machine }
  }

  require every j in 0..listed.size, i in 0..j { listed[i] < listed[j] }
  claim size_of(machines) == listed.size

  members = range_list(0, bound(machines)).filter(machine => machines.has(machine))
  numbers = listed.map(item => Int(item))

  prove every number in numbers { machines.has(number) }
  prove every number in numbers { members.has(number) } by {
    prove range_list(0, bound(machines))[number] == number
  }

  // Each list is now within the other, so they have the same size.
  prove every member in members { numbers.has(member) }
  pigeonhole(numbers, number => number, members)
  pigeonhole(members, member => member, numbers)
}

// Returns the `wanted` machines that have the lowest numbers.
pub fn lowest(machines: BitSet, wanted: Int) -> BitSet {
  proved require 0 <= wanted <= size_of(machines)
  claim machines.has_all(result) and size_of(result) == wanted

  listed = machines.list()
  chosen = BitSet.of(listed.first_items(wanted))
  proof list_has_its_size(machines, listed)
  proof list_has_its_size(chosen, listed[..wanted])
  chosen
}
