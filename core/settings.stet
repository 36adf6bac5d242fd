// How much density a dot should hold, and how large it's drawn.

pub const default_tolerance = 0.02

pub type Settings {
  pub readonly amount: Int,
  pub readonly lower: Int,
  pub readonly upper: Int,
  pub readonly radius: F64,
  pub readonly tolerance: F64,
  pub readonly patience: Size,
} where 1 <= lower <= amount <= upper

pub type SettingsError =
  | limits_out_of_order(lower: Int, amount: Int, upper: Int)
  | bad_radius
  | bad_tolerance

pub SettingsError is Shown {
  fn text(self) -> Text {
    match self {
      :limits_out_of_order(lower, amount, upper) =>
        "1 <= lower <= amount <= upper must hold, but they are {lower}, {amount} and {upper}"
      :bad_radius => "the radius must give every share a size that's finite and above 0"
      :bad_tolerance => "the tolerance must be finite and at least 0"
    }
  }
}

// - amount is the density that one dot should represent.
// - radius is the size, in cells, of a dot that holds just that much.
// - lower and upper are the limits on a share. They default to a third below and above the amount.
// - tolerance is how far a dot may rest from its center, as a fraction of the width of its share.
//   It's widened at hard edges in the picture. But with 0.02 or less, a dot rests no further away
//   than the side of any square of cells that has nine tenths of its share.
// - patience is how many rounds the dots get on a picture. A dot that has run out only splits, or
//   goes if it's empty, so that a few restless ones can't keep a drawing going. A new picture gives
//   it more only if its own place or cells have changed, or a neighbor's.
pub fn Settings.new(
  amount: Int,
  radius: F64 = 1.0,
  lower: Int? = none,
  upper: Int? = none,
  tolerance: F64 = default_tolerance,
  patience: Size = 100,
) -> Settings fails SettingsError {
  // The limits that a drawing's claims speak of are the ones that were given.
  claim if succeeds {
    result.amount == amount
      and result.lower == (lower else (amount - amount / 3))
      and result.upper == (upper else min(amount + amount / 3, Int.max_value()))
  }

  // No share can be larger than an Int, so a limit that stops there means the same.
  highest = upper else amount.saturating_add(amount / 3)
  lowest = lower else (amount - amount / 3)

  // With a lower limit of 0, a dot would have to outlive a mask that has become empty.
  if not (1 <= lowest <= amount <= highest) { fail :limits_out_of_order(lowest, amount, highest) }

  // A later picture can put any share in one cell, so the radius has to suit them all.
  if not (scaled(radius, 1, amount) > 0.0 and scaled(radius, Int.max_value(), amount).is_finite()) {
    fail :bad_radius
  }

  if not (tolerance.is_finite() and tolerance >= 0.0) { fail :bad_tolerance }
  Settings { amount, lower: lowest, upper: highest, radius, tolerance, patience }
}

// A dot's area is in proportion to its share, so that the ink adds up as the shares do. But a pin
// has to stay visible on blank paper.
internal fn Settings.radius_for(self, share: Int, is_pinned: Bool) -> F64 {
  drawn = if is_pinned { max(share, @lower) } else { share }
  scaled(@radius, drawn, @amount)
}

fn scaled(radius: F64, share: Int, amount: Int) -> F64 {
  radius * (F64(share) / F64(amount)).sqrt()
}
