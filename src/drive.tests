// The tests of crashes would pass on a disk that never tore a write, so this checks that it does.
test "a power cut may leave a record short, zeroed, garbled or whole" {
  record = List.filled(40, u8(7))
  var outcomes = Set<Text>()
  for seed in 0..100 {
    var drive = Drive.new()
    drive.cut_power_during_next_write(u64(seed))
    with Storage = edit drive { expect Storage.append(record) == :power_cut }
    outcomes.add(describe_damage(drive.contents, record))
  }

  expect outcomes.keys().sorted() == ["garbled", "short", "whole", "zeroed"]
}

fn describe_damage(written: [u8], record: [u8]) -> Str {
  if written == record { return "whole" }
  if written.size < record.size { return "short" }
  if written.all(byte => byte == 0 or record.has(byte)) { "zeroed" } else { "garbled" }
}
