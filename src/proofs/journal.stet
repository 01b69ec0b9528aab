// Why recovery reads back what was saved.
part of journal

// A write that's finished adds its save to those that recovery will find.
pub proof fn finished_write_is_kept(saves: [Save], latest: Save) {
  require starts_with_saves(bytes_of(saves), saves), is_record_of(latest.record, latest.operations)
  claim has_just_saves(bytes_of(saves) + latest.record, saves + [latest])
  claim bytes_of(saves + [latest]) == bytes_of(saves) + latest.record
  claim operations_of(saves + [latest]) == operations_of(saves) + latest.operations
}

// A write that's cut off at any byte adds nothing, and takes nothing away.
pub proof fn unfinished_write_is_ignored(saves: [Save], latest: Save, kept: Int) {
  require starts_with_saves(bytes_of(saves), saves), is_record_of(latest.record, latest.operations)
  require 0 <= kept < latest.record.size
  claim has_just_saves(bytes_of(saves) + latest.record[..kept], saves)
}

proof fn next_save(log: [u8], saves: [Save], count: Int) {
  require starts_with_saves(log, saves), 0 <= count < saves.size

  spec start = bytes_of(saves[..count]).size
  spec next = saves[count]
  claim bytes_of(saves[..count + 1]).size == start + next.record.size <= log.size
  claim operations_of(saves[..count + 1]) == operations_of(saves[..count]) + next.operations
  claim whole_record_size(log[start..]) == next.record.size
  claim spells(log[start + header_size..start + next.record.size], next.operations)

  prove saves == saves[..count + 1] + saves[count + 1..]
}

// Reading `count` records has led to `end`, and has given these operations.
spec fn has_read(log: [u8], saves: [Save], count: Int, end: Int, operations: [Operation]) -> Bool {
  if 0 <= count <= saves.size {
    end == bytes_of(saves[..count]).size and operations == operations_of(saves[..count])
  } else {
    end >= bytes_of(saves).size
      and operations_of(saves).is_prefix_of(operations)
      and not has_just_saves(log, saves)
  }
}

spec fn has_read_all(log: [u8], saves: [Save], end: Int, operations: [Operation]) -> Bool {
  end >= bytes_of(saves).size
    and operations_of(saves).is_prefix_of(operations)
    and if has_just_saves(log, saves) {
      end == bytes_of(saves).size and operations == operations_of(saves)
    }
}

proof fn reads_on(
  log: [u8],
  saves: [Save],
  count: Int,
  end: Int,
  operations: [Operation],
  saved: List<Operation>,
) {
  require 0 <= count, 0 <= end <= log.size
  require starts_with_saves(log, saves), has_read(log, saves, count, end, operations)

  spec size = whole_record_size(log[end..]) else 0

  require size > 0
  require every value: List<Operation> {
    if spells(log[end + header_size..end + size], value) { saved == value }
  }

  claim has_read(log, saves, count + 1, end + size, operations + saved)

  if count < saves.size { next_save(log, saves, count) }
}

proof fn stops_after_the_saves(
  log: [u8],
  saves: [Save],
  count: Int,
  end: Int,
  operations: [Operation],
) {
  require 0 <= count, 0 <= end <= log.size, whole_record_size(log[end..]) is none
  require starts_with_saves(log, saves), has_read(log, saves, count, end, operations)
  claim has_read_all(log, saves, end, operations)

  if count < saves.size { next_save(log, saves, count) }
}
