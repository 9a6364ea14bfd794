// Lists of machines, such as "1-16,20". People number machines from 1, and the program from 0.
import bitset { BitSet }

// The first item that isn't a number or a range, or that names a machine that doesn't exist.
pub data BadItem { item: Text }

pub fn parse(text: Str, machine_count: Size) -> BitSet {
  var machines = BitSet.new()
  for item in text.split(',') {
    (first_text, last_text) = item.cut('-')
    first = first_text.trim().to_int() else fail BadItem { item }
    last = (last_text else first_text).trim().to_int() else fail BadItem { item }
    if not 1 <= first <= last <= machine_count { fail BadItem { item } }
    _ = machines.add_range(first - 1, last)
  }

  machines
}

expect parse("1-3, 8,2", 8).list() == [0, 1, 2, 7]
expect parse(each("", "0", "9", "3-2", "1-", "1,,2", "1-2-3", "a"), 8) fails BadItem { .. }
expect parse("1,7-9,a", 8) fails BadItem { item: "7-9" }
expect parse("63-66,128-129", 129).list() == [62, 63, 64, 65, 127, 128]
