// A Guide's state as bytes, so that a restart doesn't reset allowances, guesses or codes.

import bytes { Bytes }
import ./ledger { Charge }
import ./pacing { Pacing }
import ./ratings { Ratings }
import ./signup { Signup }

pub data Snapshot {
  taken_at: Moment,
  // The charges only make sense with these two settings.
  range_digits: Int,
  range_window: Duration,
  charges: Map<Text, List<Charge>>,
  signups: Map<Text, Signup>,
  ratings: Ratings,
  pacing: Pacing,
}

pub Snapshot is Bytes
