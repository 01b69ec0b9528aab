import ./drive { Drive }
import ./identity { Id, Origin }
import ./operation { Heading }

fn typed(first: Size, text: Str) -> List<Operation> {
  symbols = text.char_list()
  List.filled_by(symbols.size, i => Operation {
    id: Id { clock: first + i, origin: Origin { author: 0 } },
    serial: first + i,
    heading: Frozen.of(Heading { typed: 1 }),
    change: :insert(none, symbols[i]),
  })
}

test "an empty disk holds no operations" with Storage = Drive.new() { expect recover().is_empty() }

test "any operations read back as they were saved" (
  first: List<Operation>,
  second: List<Operation>,
) {
  with Storage = Drive.new() {
    save(first)
    save(second)
    expect recover() == first + second
  }
}

test "wherever a record is cut off or overwritten, the saves before and after it survive" {
  earlier = record_of(bytes.encode(typed(1, "one")))
  record = record_of(bytes.encode(typed(4, "two")))
  kept = each(0..record.size)
  rest = each<List<u8>>(
    [],
    List.filled(record.size - kept, u8(0)),
    List.filled(record.size - kept, u8(255)),
  )
  with Storage = Drive.new(earlier + record[..kept] + rest) {
    expect recover() == typed(1, "one")
    save(typed(4, "three"))
    expect recover() == typed(1, "one") + typed(4, "three")
  }
}

test "a last record with any one bit wrong is left out, and removed from the disk" {
  earlier = record_of(bytes.encode(typed(1, "one")))
  var record = record_of(bytes.encode(typed(4, "two")))
  record[each(0..record.size)] ^= u8(1) << each(0..8)
  with Storage = Drive.new(earlier + record) {
    expect recover() == typed(1, "one")
    expect Storage.read() == earlier
  }
}

test "a save of no operations doesn't hide the saves after it" with Storage = Drive.new() {
  save([])
  save(typed(1, "one"))
  expect recover() == typed(1, "one")
}

test "a save that loses power fails, and is recovered whole or not at all" (seed: u64) {
  var drive = Drive.new()
  with Storage = edit drive { save(typed(1, "one")) }
  drive.cut_power_during_next_write(seed)
  with Storage = edit drive {
    expect save(typed(4, "two")) fails PowerCut {}
    recovered = recover()
    expect recovered == typed(1, "one") or recovered == typed(1, "onetwo")
  }
}
