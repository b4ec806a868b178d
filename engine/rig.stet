// The settings of the simulated hardware. Every time is in microseconds.
//
// The ranges keep the arithmetic within 64 bits, and are far wider than a real coil's.

pub type Width = Int where 1 <= it <= 10_000
pub type Gap = Int where 0 <= it <= 1_000_000
pub type Span = Int where 1 <= it <= 60_000_000
pub type Meters = F64 where it > 0.0 and it.is_finite()

// What one tower can do.
pub data Limits {
  // How long a pulse lasts at the highest velocity.
  full_width: Width = 100,

  // The least time from the end of one pulse to the start of the next.
  rest: Gap = 150,

  // The tower is on for at most `allowance` in any `window`.
  window: Span = 50_000,
  allowance: Span = 5000,

  // A pulse that would have to wait longer than this is dropped.
  max_nudge: Gap = 600,

  // The length of the spark from a pulse of full width and strength.
  reach: Meters = 1.5,
}

// The longest that a pulse can be kept waiting, before it's either fired or dropped.
pub spec fn Limits.longest_wait(self) -> Int { @max_nudge + @full_width + @rest }

pub type Side = left | right

// The power supply that the towers share. Its charge is measured in time at full strength.
pub data Supply {
  // What's stored for the melody, and as much again for the accompaniment.
  reserve: Span = 4000,

  // What's put back in each millisecond.
  recharge: Span = 120,
}

pub data Rig { left: Limits = Limits {}, right: Limits = Limits {}, supply: Supply = Supply {} }

pub fn Rig.limits(self, side: Side) -> Limits {
  match side {
    :left => @left
    :right => @right
  }
}

pub spec fn Rig.longest_wait(self) -> Int { max(@left.longest_wait(), @right.longest_wait()) }
