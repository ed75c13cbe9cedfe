// A vector of eight words.

pub type Lane = Int where 0 <= it < 8
pub type Lanes = [u64; 8]

// In a `simd fn`, each operation of a simple `f` becomes one instruction for all the lanes.
pub inline fn lanes(f: fn(Lane) -> u64) -> Lanes {
  var row = [u64(0); 8]
  for k in 0..8 { row[k] = f(k) }
  row
}

// Tests all the lanes with one instruction, and returns a bit for each.
pub inline fn lanes_where(f: fn(Lane) -> Bool) -> u8 {
  claim every k in 0..8 { has_bit(result, k) == f(k) }

  var found = u8(0)
  for k in 0..8 {
    found |= if f(k) { u8(1) << k } else { 0 }
  }

  found
}
