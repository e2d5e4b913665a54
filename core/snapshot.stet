// A Guide's state as bytes, so that a restart doesn't reset allowances, guesses or codes.

import bytes { Bytes }
import crc
import ./inboxes { Inboxes }
import ./ledger { Charge }
import ./pacing { Pacing }
import ./ratings { Ratings }
import ./signup { Signup }

pub data Snapshot {
  taken_at: Moment,
  // The charges only make sense with these two settings.
  range_digits: Int,
  range_window: Duration,
  charges: Map<Text, List<Charge>>,
  signups: Map<Text, Signup>,
  ratings: Ratings,
  pacing: Pacing,
  // Earlier versions didn't save this.
  inboxes: Inboxes = Inboxes.new(),
}

pub Snapshot is Bytes

// What's saved is this mark, the snapshot, and a checksum of both. One flipped bit often leaves a
// snapshot that's valid in itself, with a guess given back or a charge moved to another range.
//
// The 2 numbers this wrapping. The first was a bare snapshot, with no mark or checksum, and is now
// refused. Adding a field doesn't change the number, as the encoding allows for that (see saved/).
// Changing it would refuse every snapshot so far.
const mark: [u8] = "resend 2"
const checksum_size = 8

pub fn Snapshot.encode(self) -> List<u8> {
  claim holds(result, self)

  var saved = copy mark
  bytes.encode_to(self, edit saved)
  saved.put_le64(crc.crc64(0, saved))
  saved
}

pub fn decode(saved: [u8]) -> Snapshot? {
  claim if result is not none { is_intact(saved) }
  claim every snapshot: Snapshot {
    if holds(saved, snapshot) { result == snapshot }
  }

  end = saved.size - checksum_size
  if end < mark.size or not saved.starts_with(mark) { return none }
  if saved.le64(end) != crc.crc64(0, saved[..end]) { return none }
  bytes.try_decode<Snapshot>(saved[mark.size..end])
}

pub spec fn holds(saved: [u8], snapshot: Snapshot) -> Bool {
  is_intact(saved) and bytes.spells(saved[mark.size..saved.size - checksum_size], snapshot)
}

pub spec fn is_intact(saved: [u8]) -> Bool {
  end = saved.size - checksum_size
  end >= mark.size
    and saved.starts_with(mark)
    and little_endian(saved[end..]) == crc.crc64_of(0, saved[..end])
}

// Whichever byte is damaged, and however, what's left is refused.
pub proof fn damage_shows(saved: [u8], at: Int, byte: u8) {
  require is_intact(saved) and 0 <= at < saved.size and byte != saved[at]

  claim not is_intact(saved.with_item_at(at, byte))

  end = saved.size - checksum_size
  if at < end { crc.crc64_shows_change(0, saved[..end], at, byte) }
}
