// A fixed ring of bytes that holds the newest records that were pushed into it.
//
// Each record is stored as a frame: a link of four bytes, and then the record itself. Frames lie
// end to end with no padding, so the end of the ring may cut either a link or a record in two.
//
// A link is the record's size XORed with the size of the record before it. Given either size, it
// yields the other, so the frames can be walked in both directions. That lets `push` write over
// old frames without reading them, which makes it about twice as fast as keeping track of the
// oldest. A reader finds the oldest by walking back, until it comes to a frame that doesn't fit in
// the ring together with the newer ones.
//
// To keep that walk short, the ring is divided into sectors. When the head leaves a sector, the
// place where it lands is saved as that sector's checkpoint. A lap later, when the head is back in
// the sector, the checkpoint is still ahead of it, so every frame from there on is whole. A reader
// walks back from that, through at most one sector.
//
// The ring doesn't count its records, since its owner has to, and a second count would slow every
// push by about a tenth. So the calls that need that number take it as `pushed`.

part proofs/frames, proofs/checkpoints

import ./copying { copy_record }
import ./framing { record_overhead }
import ./history { lost_count, space_for }

// A ring has room for at least an empty record, and any record that fits has a size that a link
// can hold.
pub type Capacity = Int where record_overhead <= it <= 1 << 32

// The place between two frames, with all that's needed to walk from it in either direction.
type Checkpoint {
  at: u32 = 0,             // Where the next frame starts.
  previous_size: u32 = 0,  // The size of the record that ends here.
  pushed: Int = 0,         // How many records came before this place.
} where pushed >= 0

pub type Ring<sector_size> {
  bytes: List<u8>,
  pub readonly head: Size = 0,  // Where the next frame starts.
  newest_size: u32 = 0,
  sector_end: Size,  // The end of the sector that the head is in.
  checkpoints: List<Checkpoint>,
  // Every record pushed since the ring was made or cleared, oldest first. Only proofs have it.
  pub readonly history: ProofOnly<List<List<u8>>> = proof_only([]),
}
  where record_overhead <= bytes.size <= 1 << 32,
    head < sector_end <= bytes.size,
    checkpoints.size == checkpoint_count(bytes.size, sector_size)
  claim @sector_end == min((@head / sector_size + 1) * sector_size, @bytes.size)
  claim every record in @history { record_overhead + record.size <= @bytes.size }
  claim @newest_size == size_before(@history, @history.size)
  claim has_frames(unrolled(@bytes, @head), @history)
  claim every sector, checkpoint in @checkpoints {
    end = min((sector + 1) * sector_size, @bytes.size)
    checkpoint.is_sound(end, @history, @head, @bytes.size)
      and checkpoint.is_near(end, @history, @head, @bytes.size)
  }

// A ring of one sector is short enough to walk from its head, which saves it an allocation.
fn checkpoint_count(capacity: Size, sector_size: Size) -> Size {
  require sector_size > 0

  if capacity <= sector_size { 0 } else { (capacity - 1) / sector_size + 1 }
}

pub fn Ring.new(capacity: Capacity) -> Ring<sector_size> {
  claim result.capacity() == capacity and result.history == []

  Ring {
    // The system may put off mapping memory that's all zeros, and `push` would then wait for it.
    bytes: List.filled(capacity, u8(0xff)),
    sector_end: min(sector_size, capacity),
    checkpoints: List.filled(checkpoint_count(capacity, sector_size), Checkpoint {}),
  }
}

// Forgets every record. Their bytes stay, but a reader never walks back past the first new frame.
pub fn Ring.clear(edit self) {
  claim @capacity() == (old self).capacity() and @history == []

  @head = 0
  @newest_size = 0
  @sector_end = min(sector_size, @bytes.size)
  @checkpoints.fill(Checkpoint {})
  @history = proof_only([])
}

pub fn Ring.capacity(self) -> Capacity { @bytes.size }

// Adds a record, over as many of the oldest as it needs, if that leaves the head in its sector.
// Otherwise it changes nothing and returns false, and the record needs `push`.
pub inline fn Ring.try_push(edit self, record: [u8]) -> Bool {
  claim result == (old @head + record_overhead + record.size < old @sector_end)
  claim if result { @history == old @history + [record] } else { identical(self, old self) }
  claim @capacity() == (old self).capacity()

  end = @head + record_overhead + record.size
  if end >= @sector_end { return false }

  size = u32(record.size)
  edit frame = @bytes[@head..end]
  frame.store_le32(0, size ^ @newest_size)
  copy_record(edit frame[record_overhead..], record)

  // As in `push`, the new frame covers only the oldest bytes, and makes every other frame older.
  proof push_keeps_frames(unrolled(old @bytes, @head), @history, record)
  proof push_adds_to_ages(@history, record)
  @head = end
  @newest_size = size
  @history = proof_only(@history + [record])
  true
}

// Adds any record, over as many of the oldest as it needs. `pushed` includes this one.
//
// Its helpers aren't methods, since a call that took the whole ring would make a caller's loop keep
// all of the ring's fields in memory.
pub inline fn Ring.push(edit self, record: [u8], pushed: Int) {
  require record_overhead + record.size <= @capacity(), pushed >= 0
  proved require pushed == @history.size + 1
  claim @history == old @history + [record]
  claim @capacity() == (old self).capacity()

  size = u32(record.size)
  end = write_frame(edit @bytes, @head, size ^ @newest_size, record)
  if @head + record_overhead + record.size >= @sector_end and not @checkpoints.is_empty() {
    sector = end / sector_size
    landing = Checkpoint { at: u32(end), previous_size: size, pushed }
    fill_around(edit @checkpoints, @head / sector_size, sector, landing)
    @sector_end = min((sector + 1) * sector_size, @bytes.size)
  }

  proof push_keeps_frames(unrolled(old @bytes, @head), @history, record)
  proof push_adds_to_ages(@history, record)
  @head = end
  @newest_size = size
  @history = proof_only(@history + [record])
}

// Sets the checkpoints from `first` up to `end`, going round past the last. If the two are equal,
// the head has gone all the way round, so it sets every one.
fn fill_around(edit checkpoints: [Checkpoint], first: Size, end: Size, value: Checkpoint) {
  require first <= checkpoints.size, end <= checkpoints.size

  if first < end {
    checkpoints[first..end].fill(value)
  } else {
    checkpoints[first..].fill(value)
    checkpoints[..end].fill(value)
  }
}

// Returns where the next frame starts.
fn write_frame(edit bytes: [u8], at: Size, link: u32, record: [u8]) -> Size {
  require at < bytes.size, record_overhead + record.size <= bytes.size
  claim result == forward(bytes, at, record_overhead + record.size)
  claim unrolled(bytes, result)
    == unrolled(old bytes, at)[record_overhead + record.size..] + link.le_bytes() + record

  start = if at + record_overhead < bytes.size {
    bytes.store_le32(at, link)
    at + record_overhead
  } else {
    write_around(edit bytes, at, link.le_bytes())
  }

  write_around(edit bytes, start, record)
}

// Writes `part`, carrying on from the ring's start if it reaches the end. Returns where it stopped.
fn write_around(edit bytes: [u8], at: Size, part: [u8]) -> Size {
  require at < bytes.size, part.size <= bytes.size
  claim result == forward(bytes, at, part.size)
  claim unrolled(bytes, result) == unrolled(old bytes, at)[part.size..] + part

  before_end = min(part.size, bytes.size - at)
  bytes[at..at + before_end].copy_from(part[..before_end])
  bytes[..part.size - before_end].copy_from(part[before_end..])
  forward(bytes, at, part.size)
}

// Reads the records that are still whole, oldest first. It borrows the ring's bytes.
pub type Reader {
  bytes: [u8],
  at: Size,  // Where the next frame starts.
  previous_size: u32,
  pub readonly remaining: Int,
  // The ring's own, for proofs.
  head: ProofOnly<Size>,
  history: ProofOnly<List<List<u8>>>,
} where record_overhead <= bytes.size, at < bytes.size, remaining >= 0
  claim @head < @bytes.size <= 1 << 32 and has_frames(unrolled(@bytes, @head), @history)
  claim is_start_of(@at, @history.size - @remaining, @history, @head, @bytes.size)
  claim @previous_size == size_before(@history, @history.size - @remaining)

// The records that `next` has yet to return.
pub spec fn Reader.unread(self) -> [[u8]] {
  claim result.size == @remaining

  @history[@history.size - @remaining..]
}

// Takes time in proportion to the number of records in one sector.
pub fn Ring.reader(self, pushed: Int) -> Reader {
  require pushed >= 0
  proved require pushed == @history.size
  claim result.unread() == @history[lost_count(@history, @capacity())..]
  claim @has_place(result.bookmark())
  claim before link_at(_, at) { (at - @head).abs() < sector_size }
  claim link_at.calls.size * record_overhead < sector_size + record_overhead

  checkpoint = @checkpoints.get(@head / sector_size)
    else Checkpoint { at: u32(@head), previous_size: @newest_size, pushed }
  var at = Int(checkpoint.at), size = checkpoint.previous_size, lost = checkpoint.pushed

  // The frames before the checkpoint are whole for as far back as the head.
  var room = if at > @head { at - @head } else { at - @head + @bytes.size }
  while lost > 0 and record_overhead + Int(size) <= room {
    invariant is_start_of(at, lost, @history, @head, @bytes.size)
    invariant size == size_before(@history, lost) and room == @bytes.size - age(@history, lost)
    invariant lost <= checkpoint.pushed and link_at.calls.size == checkpoint.pushed - lost
    invariant lost == checkpoint.pushed
      or room + (link_at.calls.size - 1) * record_overhead < sector_size

    proof step_back(@history, lost)
    frame_size = record_overhead + Int(size)
    room -= frame_size
    at = backward(@bytes, at, frame_size)
    proof frame_is_intact(@bytes, @head, @history, lost - 1, at)
    size ^= link_at(@bytes, at)
    lost -= 1
  }

  proof if lost > 0 { step_back(@history, lost) }

  Reader {
    bytes: @bytes,
    at,
    previous_size: size,
    remaining: pushed - lost,
    head: proof_only(@head),
    history: proof_only(@history),
  }
}

pub Reader is Iterator {
  // Returns a record in two parts. The second is empty unless the end of the ring cuts the record.
  fn next(edit self) -> ([u8], [u8])? {
    claim never panics
    claim (old self).unread() == match result {
      some((front, back)) => [front + back] + @unread()
      none => []
    }

    claim if result is none { identical(self, old self) }

    if @remaining == 0 { return none }

    spec number = @history.size - @remaining
    proof frame_is_intact(@bytes, @head, @history, number, @at)
    @previous_size ^= link_at(@bytes, @at)
    size = Int(@previous_size)
    prove size == @history[number].size
    if size > @bytes.size { panic("a link gives a size that's larger than the ring") }
    start = forward(@bytes, @at, record_overhead)
    before_end = min(size, @bytes.size - start)

    @at = forward(@bytes, start, size)
    @remaining -= 1
    (@bytes[start..start + before_end], @bytes[..size - before_end])
  }
}

// A reader's place. It doesn't borrow the ring, but it's only good until the next push or clear.
pub type Bookmark { at: Size, previous_size: u32, pub readonly remaining: Int } where remaining >= 0

// The bookmark is at the start of the newest `remaining` records, and they're all still whole.
pub spec fn Ring.has_place(self, bookmark: Bookmark) -> Bool {
  number = @history.size - bookmark.remaining
  is_start_of(bookmark.at, number, @history, @head, @bytes.size)
    and bookmark.previous_size == size_before(@history, number)
}

pub fn Reader.bookmark(self) -> Bookmark {
  Bookmark { at: @at, previous_size: @previous_size, remaining: @remaining }
}

// Carries on from a bookmark, with no walk.
pub fn Ring.reader_at(self, bookmark: Bookmark) -> Reader {
  proved require @has_place(bookmark)

  Reader {
    bytes: @bytes,
    at: bookmark.at,
    previous_size: bookmark.previous_size,
    remaining: bookmark.remaining,
    head: proof_only(@head),
    history: proof_only(@history),
  }
}

// How much of the ring the records from a bookmark on take up. This needs no walk either.
pub fn Ring.space_from(self, bookmark: Bookmark) -> Size {
  proved require @has_place(bookmark)
  claim result == space_for(@history.last_items(bookmark.remaining)) and result <= @capacity()

  if bookmark.remaining == 0 { return 0 }

  if bookmark.at < @head { @head - bookmark.at } else { @head - bookmark.at + @bytes.size }
}

fn link_at(bytes: [u8], at: Size) -> u32 {
  require record_overhead <= bytes.size, at < bytes.size
  claim result.le_bytes() == unrolled(bytes, at)[..record_overhead]

  if bytes.le32(at) is some(link) { return link }

  var link = [u8(0); record_overhead]
  for i in 0..record_overhead { link[i] = bytes[forward(bytes, at, i)] }
  link.load_le32(0)
}

fn forward(bytes: [u8], at: Size, distance: Size) -> Size {
  require at < bytes.size, distance <= bytes.size

  if distance < bytes.size - at { at + distance } else { at + distance - bytes.size }
}

fn backward(bytes: [u8], at: Size, distance: Size) -> Size {
  require at < bytes.size, distance <= bytes.size

  if distance <= at { at - distance } else { at - distance + bytes.size }
}
