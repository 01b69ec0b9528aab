// A laptop's durable log of operations.
//
// Each save is one record: its size, a checksum, and then the operations. A crash can damage only
// the record that was being written, so a save is recovered whole or not at all.
import bytes
import crc
import ./operation { Operation }

// The laptop's disk.
pub port Storage {
  read() -> List<u8>

  // `saved` means that the bytes will survive a power cut. Otherwise any part of them may.
  append(record: [u8]) -> saved | power_cut
  cut_to(size: Size)
}

pub data PowerCut {}

const header_size = 12

pub fn save(operations: List<Operation>) {
  claim if succeeds { Storage.append returned :saved }

  if Storage.append(record_of(bytes.encode(operations))) is :power_cut { fail PowerCut {} }
}

// Returns all that was saved. A damaged last record is removed, or it would hide later saves.
pub fn recover() -> List<Operation> {
  log = Storage.read()
  var operations = List<Operation>(), end = 0
  while first_payload(log[end..]) is some(payload) {
    saved = bytes.try_decode<List<Operation>>(payload) else panic("a whole record holds operations")
    operations.extend(saved)
    end += header_size + payload.size
  }

  if end < log.size { Storage.cut_to(end) }
  operations
}

fn record_of(payload: [u8]) -> List<u8> {
  var record = List<u8>()
  record.put_le64(u64(payload.size))
  record.put_le32(checksum(payload))
  record.extend(payload)
  record
}

// Returns none unless the log starts with a whole record.
fn first_payload(log: [u8]) -> [u8]? {
  (size, expected) = (try log.le64(0), try log.le32(8))
  if size > u64(log.size - header_size) { return none }
  payload = log[header_size..header_size + Int(size)]
  if checksum(payload) == expected { payload } else { none }
}

// This covers the size too, so that a run of zeros isn't taken for an empty record.
fn checksum(payload: [u8]) -> u32 {
  crc.crc32c(crc.crc32c(0, u64(payload.size).le_bytes()), payload)
}
