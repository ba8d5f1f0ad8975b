// The numbers and the kinds of mail that every other module speaks of.

// The largest number that a plan can hold. The product of two such numbers fits in 64 bits.
export const max_count = 2_147_483_647

pub type Count = Int where 0 <= it <= max_count
pub type Positive = Int where 1 <= it <= max_count

// A share of something, in millionths.
pub type Fraction = Int where 0 <= it <= whole

export const whole = 1_000_000

// A time, in minutes since the plan began.
pub type Minute = Count

pub const minutes_per_hour = 60
pub const minutes_per_day = 1440

// Mail with this cutoff has expired before this minute begins. Mail with none is never cut off.
pub spec fn is_cut_off_before(cutoff: Int?, minute: Int) -> Bool {
  cutoff is some(at) and at < minute
}

// The kinds of mail, most urgent first.
pub type Kind = password_reset | receipt | newsletter

// Returns an array with a value for each kind, which is indexed by `Int(kind)`.
pub fn by_kind<T>(value_for: fn(Kind) -> T) -> [T; 3] {
  [value_for(:password_reset), value_for(:receipt), value_for(:newsletter)]
}

// A provider's answer to a batch. It's all that a sender ever learns about that provider.
pub data Reply { delivered: Count, bounced: Count, deferred: Count }

pub fn Reply.taken(self) -> Int { @delivered + @bounced }
