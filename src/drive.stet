// A simulated disk, whose power can be cut in the middle of a write.
import random
import ./journal { Storage }

pub type Drive {
  pub readonly contents: List<u8> = [],
  // If the power is to fail during the next write, this chooses the damage.
  coming_cut: random.Rng? = none,
}

pub fn Drive.new(take contents: List<u8> = []) -> Drive { Drive { contents } }

pub fn Drive.cut_power_during_next_write(edit self, seed: u64) { @coming_cut = random.new(seed) }

pub Drive is Storage {
  fn read(self) -> List<u8> {
    claim result == @contents

    @contents
  }

  fn append(edit self, record: [u8]) -> Storage.append {
    // A power cut damages nothing but the record that's being written.
    claim (old @contents).is_prefix_of(@contents)
    claim if result is :saved { @contents == old @contents + record }
    claim (result is :saved) == (old @coming_cut is none)

    if edit @coming_cut is some(rng) {
      @contents.extend(torn(record, edit rng))
      @coming_cut = none
      return :power_cut
    }

    @contents.extend(record)
    :saved
  }

  fn cut_to(edit self, size: Size) {
    claim @contents == (old @contents).first_items(size)

    @contents.truncate(size)
  }
}

// Returns what reaches the disk of an interrupted write.
fn torn(record: [u8], edit rng: random.Rng) -> List<u8> {
  kept = rng.between(0, record.size)
  match rng.below(4) {
    0 => record[..kept]
    1 => record[..kept] + List.filled(record.size - kept, u8(0))
    2 => record[..kept] + rng.bytes(record.size - kept)
    else => record  // It's all there, though nobody was told so.
  }
}
