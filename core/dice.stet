// Random numbers that are looked up by a key instead of drawn in turn, so that no number depends on
// which others were asked for.
import splitmix

// Each choice about a particle has its own number. Add new ones at the end, since reordering these
// would change every effect that anyone has made.
pub type Choice =
  | life
  | look
  | custom
  | shape_u
  | shape_v
  | direction
  | speed
  | drag
  | scale
  | rotation
  | spin
  | death_children
  | trails

// Returns the key's numbered child. No two children of one key are equal.
pub fn branch(key: u64, number: u64) -> u64 {
  splitmix.mix(key +% (number +% 1) *% splitmix.increment)
}

pub fn roll(key: u64, choice: Choice) -> u64 { branch(key, u64(Int(choice))) }

// Turns a roll into a number that's at least 0 and less than 1.
pub fn fraction(bits: u64) -> F64 { F64(Int(bits >> 11)) / F64(1 << 53) }

// Turns a roll into a whole number from `low` to `high`, including both.
pub fn between(bits: u64, low: Int, high: Int) -> Int {
  require 0 <= low <= high
  claim low <= result <= high

  low + Int((i128(bits) * (i128(high - low) + 1)) >> 64)
}
