// The settings that a plan gives one of the sender's addresses.

import ../units { Count }
import ./allowance { Ramp }
import ./pacer { Pacing }

// An address that mail is sent from. It's paced separately for each provider.
pub data Address {
  name: Text,
  pacing: Pacing,
  // The warm-up: how many newsletters each provider may get on each day. The last limit goes on
  // for the days after it, and an empty list is no limit. Urgent mail isn't limited or counted.
  daily_newsletters: List<Count>,
  // Without one, newsletters have no hourly allowance.
  ramp: Ramp? = none,
}
