// The two widths in which the heap's records store addresses and sizes.

// Narrow words halve the records, and put twice as many in a vector.
pub trait Word: Plain + Copy + Owned + Ordered {
  from_int(number: Int) -> Self
  to_number(self) -> Int

  // This is more than any address that the word is used for.
  beyond() -> Self
}

u32 is Word {
  fn from_int(number: Int) -> u32 { u32(number) }
  fn to_number(self) -> Int { self }
  fn beyond() -> u32 { u32.max_value() }
}

Int is Word {
  fn from_int(number: Int) -> Int { number }
  fn to_number(self) -> Int { self }
  fn beyond() -> Int { Int.max_value() }
}

// Whether a u32 will do for memory of this size.
pub fn is_narrow(capacity: Int) -> Bool { capacity < u32.max_value() }
