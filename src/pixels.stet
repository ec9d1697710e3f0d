// Arithmetic on gray levels that stays within a byte, so that a vector holds 32 pixels.

pub inline fn gap(a: u8, b: u8) -> u8 {
  claim result == (Int(a) - b).abs()

  max(a, b) - min(a, b)
}

// Rounds up, as the processor's instruction does.
pub inline fn mean(a: u8, b: u8) -> u8 { u8((u16(a) + u16(b) + 1) >> 1) }

// How far `a` is above `b`, or 0 if it isn't.
pub inline fn excess(a: u8, b: u8) -> u8 { a.saturating_sub(b) }
