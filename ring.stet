// A fixed ring of bytes that holds the newest records that were pushed into it.
//
// Each record is stored as a frame: a link of four bytes, and then the record itself. Frames lie
// end to end with no padding, so the end of the ring may cut either a link or a record in two.
//
// A link is the record's size XORed with the size of the record before it. Given either size, it
// yields the other, so the frames can be walked in both directions. That lets `push` write over
// old frames without reading them, which makes it about twice as fast as keeping track of the
// oldest. A reader finds the oldest by walking back, until it comes to a frame that doesn't fit in
// the ring together with the newer ones.
//
// To keep that walk short, the ring is divided into sectors. When the head leaves a sector, the
// place where it lands is saved as that sector's checkpoint. A lap later, when the head is back in
// the sector, the checkpoint is still ahead of it, so every frame from there on is whole. A reader
// walks back from that, through at most one sector.

import ./copying { copy_record }

pub const link_size = 4

// A ring has room for at least an empty record, and any record that fits has a size that a link
// can hold.
pub type Capacity = Int where link_size <= it <= 1 << 32

// The place between two frames, with all that's needed to walk from it in either direction.
type Position {
  at: u32 = 0,             // Where the next frame starts.
  previous_size: u32 = 0,  // The size of the record that ends here.
  number: Int = 0,         // How many records were pushed before this place.
} where number >= 0

pub type Ring<sector_size> {
  bytes: List<u8>,
  head: Position = Position {},
  sector_end: Size,  // The end of the sector that the head is in.
  checkpoints: List<Position>,
}
  where link_size <= bytes.size <= 1 << 32,
    head.at < sector_end <= bytes.size,
    checkpoints.size == checkpoint_count(bytes.size, sector_size)

// A ring of one sector is short enough to walk from its head, which saves it an allocation.
fn checkpoint_count(capacity: Size, sector_size: Size) -> Size {
  require sector_size > 0

  if capacity <= sector_size { 0 } else { (capacity - 1) / sector_size + 1 }
}

pub fn Ring.new(capacity: Capacity) -> Ring<sector_size> {
  Ring {
    // The system may put off mapping memory that's all zeros, and `push` would then wait for it.
    bytes: List.filled(capacity, u8(0xff)),
    sector_end: min(sector_size, capacity),
    checkpoints: List.filled(checkpoint_count(capacity, sector_size), Position {}),
  }
}

pub fn Ring.capacity(self) -> Capacity { @bytes.size }

pub fn Ring.pushed(self) -> Int { @head.number }

// Adds a record, over as many of the oldest as it needs.
pub fn Ring.push(edit self, record: [u8]) {
  require link_size + record.size <= @capacity()

  at = Int(@head.at)
  end = at + link_size + record.size
  if end >= @sector_end { return @push_out_of_sector(record) }

  size = u32(record.size)
  @bytes.store_le32(at, size ^ @head.previous_size)
  copy_record(edit @bytes[at + link_size..end], record)
  @head = Position { at: u32(end), previous_size: size, number: @head.number + 1 }
}

// Pushes a frame that reaches the end of the head's sector, and perhaps of others and of the ring.
fn Ring.push_out_of_sector(edit self, record: [u8]) {
  require link_size + record.size <= @capacity()

  size = u32(record.size)
  start = write_around(edit @bytes, @head.at, (size ^ @head.previous_size).le_bytes())
  end = write_around(edit @bytes, start, record)
  landing = Position { at: u32(end), previous_size: size, number: @head.number + 1 }

  from = Int(@head.at) / sector_size
  to = end / sector_size
  if from < to {
    @checkpoints[from..to].fill(landing)
  } else {
    @checkpoints[from..].fill(landing)
    @checkpoints[..to].fill(landing)
  }

  @head = landing
  @sector_end = min((to + 1) * sector_size, @bytes.size)
}

// Writes `part`, carrying on from the ring's start if it reaches the end. Returns where it stopped.
fn write_around(edit bytes: [u8], at: Size, part: [u8]) -> Size {
  require at < bytes.size, part.size <= bytes.size

  before_end = min(part.size, bytes.size - at)
  bytes[at..at + before_end].copy_from(part[..before_end])
  bytes[..part.size - before_end].copy_from(part[before_end..])
  forward(bytes, at, part.size)
}

// Reads the records that are still whole, oldest first. It borrows the ring's bytes.
pub type Reader {
  bytes: [u8],
  at: Size,  // Where the next frame starts.
  previous_size: u32,
  pub readonly remaining: Int,
} where link_size <= bytes.size, at < bytes.size, remaining >= 0

// Takes time in proportion to the number of records in one sector.
pub fn Ring.reader(self) -> Reader {
  checkpoint = @checkpoints.get(Int(@head.at) / sector_size) else @head
  var at = Int(checkpoint.at), size = checkpoint.previous_size, number = checkpoint.number

  // The frames before the checkpoint are whole for as far back as the head.
  var room = if at > @head.at { at - @head.at } else { at - @head.at + @bytes.size }
  while number > 0 and link_size + Int(size) <= room {
    frame_size = link_size + Int(size)
    room -= frame_size
    at = backward(@bytes, at, frame_size)
    size ^= link_at(@bytes, at)
    number -= 1
  }

  Reader { bytes: @bytes, at, previous_size: size, remaining: @head.number - number }
}

pub Reader is Iterator {
  // Returns a record in two parts. The second is empty unless the end of the ring cuts the record.
  fn next(edit self) -> ([u8], [u8])? {
    if @remaining == 0 { return none }

    @previous_size ^= link_at(@bytes, @at)
    size = Int(@previous_size)
    if size > @bytes.size { panic("a link gives a size that's larger than the ring") }
    start = forward(@bytes, @at, link_size)
    before_end = min(size, @bytes.size - start)

    @at = forward(@bytes, start, size)
    @remaining -= 1
    (@bytes[start..start + before_end], @bytes[..size - before_end])
  }
}

fn link_at(bytes: [u8], at: Size) -> u32 {
  require link_size <= bytes.size, at < bytes.size

  if bytes.le32(at) is some(link) { return link }

  var link = [u8(0); link_size]
  for i in 0..link_size { link[i] = bytes[forward(bytes, at, i)] }
  link.load_le32(0)
}

fn forward(bytes: [u8], at: Size, distance: Size) -> Size {
  require at < bytes.size, distance <= bytes.size

  if distance < bytes.size - at { at + distance } else { at + distance - bytes.size }
}

fn backward(bytes: [u8], at: Size, distance: Size) -> Size {
  require at < bytes.size, distance <= bytes.size

  if distance <= at { at - distance } else { at - distance + bytes.size }
}
