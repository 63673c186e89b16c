// Copies records whose sizes come in no regular order.
//
// `copy_from` picks its method by a chain of tests on the size, and the processor guesses those
// wrong so often that they cost more than the copying. Here a whole range of sizes shares one fixed
// run of moves, which overlap more when the record is shorter.

// Does the same as `to.copy_from(from)`.
pub inline fn copy_record(edit to: [u8], from: [u8]) {
  require to.size == from.size
  claim to == from

  // Keep the two calls of `copy_from` apart. With one call for both ends of the range, the compiler
  // may move its test for 16 bytes ahead of these, which nearly doubles the time.
  if from.size <= 32 {
    if from.size >= 8 { copy_brief(edit to, from) } else { to.copy_from(from) }
  } else if from.size <= 256 {
    copy_medium(edit to, from)
  } else {
    to.copy_from(from)
  }
}

inline fn copy_brief(edit to: [u8], from: [u8]) {
  require to.size == from.size, 8 <= from.size <= 32

  last = from.size - 8
  step = ((from.size - 1) & 16) >> 1  // 8 if the size is over 16, and otherwise 0.
  copy_piece<8>(edit to, from, 0)
  copy_piece<8>(edit to, from, step)
  copy_piece<8>(edit to, from, last - step)
  copy_piece<8>(edit to, from, last)
}

inline fn copy_medium(edit to: [u8], from: [u8]) {
  require to.size == from.size, 32 <= from.size <= 256

  last = from.size - 32
  step = min(last >> 2, 32)
  copy_piece<32>(edit to, from, 0)
  copy_piece<32>(edit to, from, step)
  copy_piece<32>(edit to, from, 2 * step)
  copy_piece<32>(edit to, from, 3 * step)
  copy_piece<32>(edit to, from, last - 3 * step)
  copy_piece<32>(edit to, from, last - 2 * step)
  copy_piece<32>(edit to, from, last - step)
  copy_piece<32>(edit to, from, last)
}

inline fn copy_piece<width>(edit to: [u8], from: [u8], at: Size) {
  require to.size == from.size, at + width <= from.size

  to[at..at + width].copy_from(from[at..at + width])
}
