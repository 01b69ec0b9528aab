// A laptop's durable log of operations.
//
// Each save is one record: its size, a checksum, and then the operations. A crash can damage only
// the record that was being written, so a save is recovered whole or not at all.
part proofs/journal

import bytes
import crc
import ./operation { Operation }

// The laptop's disk.
pub port Storage {
  read() -> List<u8>

  // `saved` means that the bytes will survive a power cut. Otherwise any part of them may.
  append(record: [u8]) -> saved | power_cut
  cut_to(size: Size)
}

pub data PowerCut {}

const header_size = 12

// Some operations, and the bytes that were written for them.
pub spec data Save { record: List<u8>, operations: List<Operation> }

// Returns the size of the record that the log starts with, or none if that isn't whole.
pub spec fn whole_record_size(log: [u8]) -> Int? {
  opaque

  claim if result is some(size) { header_size <= size <= log.size }

  if log.size < header_size { return none }
  size = header_size + little_endian(log[..8])
  if size > log.size { return none }
  expected = crc.crc32c_of(crc.crc32c_of(0, log[..8]), log[header_size..size])
  if little_endian(log[8..header_size]) == expected { size } else { none }
}

pub spec fn is_record_of(record: [u8], operations: List<Operation>) -> Bool {
  whole_record_size(record) == record.size and spells(record[header_size..], operations)
}

spec fn spells(payload: [u8], operations: List<Operation>) -> Bool {
  operations.size <= Size.max_items() and bytes.spells(payload, operations)
}

pub spec fn bytes_of(saves: [Save]) -> [u8] { saves.flat_map(each => each.record) }

pub spec fn operations_of(saves: [Save]) -> [Operation] { saves.flat_map(each => each.operations) }

// The log begins with these saves. Anything at all may follow them.
pub spec fn starts_with_saves(log: [u8], saves: [Save]) -> Bool {
  (every each in saves { is_record_of(each.record, each.operations) })
    and bytes_of(saves).is_prefix_of(log)
}

// The log has these saves, and then nothing or a damaged record.
pub spec fn has_just_saves(log: [u8], saves: [Save]) -> Bool {
  starts_with_saves(log, saves) and whole_record_size(log[bytes_of(saves).size..]) is none
}

pub fn save(operations: List<Operation>) {
  // It makes one write, which holds these operations, and succeeds if the disk says that it's
  // saved.
  claim before Storage.append(record) { is_record_of(record, operations) }
  claim Storage.append.calls.size == 1
  claim if succeeds { Storage.append returned :saved }
  claim if fails { Storage.append returned :power_cut }
  claim never uses Storage except [Storage.append]

  if Storage.append(record_of(bytes.encode(operations))) is :power_cut { fail PowerCut {} }
}

// Returns all that was saved. A damaged last record is removed, or it would hide later saves.
pub fn recover() -> List<Operation> {
  // Whatever a crash left after them, the saves are read back, and aren't cut off.
  claim any Storage.read returned log {
    every saves: List<Save> {
      if starts_with_saves(log, saves) { operations_of(saves).is_prefix_of(result) }
    }
  }

  claim before Storage.cut_to(size) {
    any Storage.read returned log {
      every saves: List<Save> {
        if starts_with_saves(log, saves) { size >= bytes_of(saves).size }
      }
    }
  }

  // Nothing comes of a damaged record, and the disk is left with just the saves.
  claim any Storage.read returned log {
    every saves: List<Save> {
      if has_just_saves(log, saves) {
        result == operations_of(saves) and is_left_with(log, bytes_of(saves).size)
      }
    }
  }

  claim Storage.read.calls.size == 1 and Storage.cut_to.calls.size <= 1
  claim Storage.append never called

  log = Storage.read()
  var operations = List<Operation>(), end = 0
  spec var count = 0
  while first_payload(log[end..]) is some(payload) {
    invariant every saves: List<Save> {
      if starts_with_saves(log, saves) { has_read(log, saves, count, end, operations) }
    }

    saved = bytes.try_decode<List<Operation>>(payload) else panic("a whole record holds operations")
    prove every saves: List<Save> {
      if starts_with_saves(log, saves) {
        has_read(log, saves, count + 1, end + header_size + payload.size, operations + saved)
      }
    } by {
      reads_on(log, saves, count, end, operations, saved)
    }

    operations.extend(saved)
    end += header_size + payload.size
    spec count += 1
  }

  prove every saves: List<Save> {
    if starts_with_saves(log, saves) { has_read_all(log, saves, end, operations) }
  } by {
    stops_after_the_saves(log, saves, count, end, operations)
  }

  if end < log.size { Storage.cut_to(end) }
  operations
}

spec fn is_left_with(log: [u8], size: Int) -> Bool {
  if size < log.size {
    any Storage.cut_to(kept) returned _ { kept == size }
  } else {
    Storage.cut_to never called
  }
}

fn record_of(payload: [u8]) -> List<u8> {
  claim whole_record_size(result) == result.size and result[header_size..] == payload

  var record = List<u8>()
  record.put_le64(u64(payload.size))
  record.put_le32(checksum(payload))
  record.extend(payload)
  record
}

// Returns none unless the log starts with a whole record.
fn first_payload(log: [u8]) -> [u8]? {
  claim if whole_record_size(log) is some(size) {
    result is some(payload) and payload == log[header_size..size]
  } else {
    result is none
  }

  (size, expected) = (try log.le64(0), try log.le32(8))
  if size > u64(log.size - header_size) { return none }
  payload = log[header_size..header_size + Int(size)]
  if checksum(payload) == expected { payload } else { none }
}

// This covers the size too, so that a run of zeros isn't taken for an empty record.
fn checksum(payload: [u8]) -> u32 {
  crc.crc32c(crc.crc32c(0, u64(payload.size).le_bytes()), payload)
}
