// A fixed ring of bytes that holds the newest records that were pushed into it.
//
// Each record is stored as a frame: a link of four bytes, and then the record itself. Frames lie
// end to end with no padding, so the end of the ring may cut either a link or a record in two.
//
// A link is the record's size XORed with the size of the record before it. Given either size, it
// yields the other, so the frames can be walked in both directions. That lets `push` write over
// old frames without reading them, which makes it about twice as fast as keeping track of the
// oldest. A reader finds the oldest by walking back from the newest, until it comes to a frame
// that doesn't fit in the ring together with the newer ones.

pub const link_size = 4

// A ring has room for at least an empty record, and any record that fits has a size that a link
// can hold.
pub type Capacity = Int where link_size <= it <= 1 << 32

pub type Ring {
  bytes: List<u8>,
  head: Size = 0,  // Where the next frame starts.
  newest_size: u32 = 0,
  pub readonly pushed: Int = 0,
} where link_size <= bytes.size <= 1 << 32, head < bytes.size, pushed >= 0

pub fn Ring.new(capacity: Capacity) -> Ring {
  // The system may put off mapping memory that's all zeros, and `push` would then wait for it.
  Ring { bytes: List.filled(capacity, u8(0xff)) }
}

pub fn Ring.capacity(self) -> Capacity { @bytes.size }

// Adds a record, over as many of the oldest as it needs.
pub fn Ring.push(edit self, record: [u8]) {
  require link_size + record.size <= @capacity()

  size = u32(record.size)
  link = size ^ @newest_size
  start = @head + link_size
  end = start + record.size
  if end < @bytes.size {
    @bytes.store_le32(@head, link)
    @bytes[start..end].copy_from(record)
    @head = end
  } else {
    @write_around(link.le_bytes())
    @write_around(record)
  }

  @newest_size = size
  @pushed += 1
}

// Writes at the head and moves it on, carrying on from the ring's start if it reaches the end.
fn Ring.write_around(edit self, part: [u8]) {
  require part.size <= @bytes.size

  before_end = min(part.size, @bytes.size - @head)
  @bytes[@head..@head + before_end].copy_from(part[..before_end])
  @bytes[..part.size - before_end].copy_from(part[before_end..])
  @head = forward(@bytes, @head, part.size)
}

// Reads the records that are still whole, oldest first. It borrows the ring's bytes.
pub type Reader {
  bytes: [u8],
  at: Size,   // Where the next frame starts.
  size: u32,  // The size of the record in that frame.
  pub readonly remaining: Size,
} where link_size <= bytes.size, at < bytes.size

// Takes time in proportion to the number of records that are held.
pub fn Ring.reader(self) -> Reader {
  var oldest = Reader { bytes: @bytes, at: @head, size: 0, remaining: 0 }
  var room = @bytes.size, size = @newest_size
  while oldest.remaining < @pushed and link_size + Int(size) <= room {
    frame_size = link_size + Int(size)
    room -= frame_size
    at = backward(@bytes, oldest.at, frame_size)
    oldest = Reader { bytes: @bytes, at, size, remaining: oldest.remaining + 1 }
    size ^= link_at(@bytes, at)
  }

  oldest
}

pub Reader is Iterator {
  // Returns a record in two parts. The second is empty unless the end of the ring cuts the record.
  fn next(edit self) -> ([u8], [u8])? {
    if @remaining == 0 { return none }

    size = Int(@size)
    if size > @bytes.size { panic("a link gives a size that's larger than the ring") }
    start = forward(@bytes, @at, link_size)
    before_end = min(size, @bytes.size - start)

    @at = forward(@bytes, start, size)
    @remaining -= 1
    if @remaining > 0 { @size ^= link_at(@bytes, @at) }
    (@bytes[start..start + before_end], @bytes[..size - before_end])
  }
}

fn link_at(bytes: [u8], at: Size) -> u32 {
  require link_size <= bytes.size, at < bytes.size

  if bytes.le32(at) is some(link) { return link }

  var link = [u8(0); link_size]
  for i in 0..link_size { link[i] = bytes[forward(bytes, at, i)] }
  link.load_le32(0)
}

fn forward(bytes: [u8], at: Size, distance: Size) -> Size {
  require at < bytes.size, distance <= bytes.size

  if distance < bytes.size - at { at + distance } else { at + distance - bytes.size }
}

fn backward(bytes: [u8], at: Size, distance: Size) -> Size {
  require at < bytes.size, distance <= bytes.size

  if distance <= at { at - distance } else { at - distance + bytes.size }
}
