import random

fn Ring.held(self, pushed: Int) -> List<List<u8>> {
  @reader(pushed).map(((front, back)) => concat([front, back]))
}

// Takes the quick way when it can, as the recorder does before a trigger.
fn Ring.add(edit self, record: [u8], pushed: Int) {
  if not @try_push(record) { @push(record, pushed) }
}

fn ring_of(capacity: Capacity, records: [Str]) -> Ring<8> {
  var ring = Ring<8>.new(capacity)
  for number, record in records { ring.add(record, number + 1) }
  ring
}

// An empty ring whose first frame will start at `head`.
fn Ring.starting_at(capacity: Capacity, head: Size) -> Ring<sector_size> {
  ring = Ring<sector_size>.new(capacity)
  sector_end = min((head / sector_size + 1) * sector_size, capacity)
  checkpoints = ring.checkpoints.map(_ => Checkpoint { at: u32(head) })
  Ring { ..ring, head, sector_end, checkpoints }
}

fn survivors(capacity: Capacity, records: [Str]) -> List<Text> {
  ring_of(capacity, records).held(records.size).map(record => record.utf8_lossy())
}

expect survivors(16, []) == []
expect survivors(16, ["", "", ""]) == ["", "", ""]

test "a ring that's exactly full has lost nothing" {
  expect survivors(16, ["abc", "defgh"]) == ["abc", "defgh"]
}

test "one byte too many pushes out the whole of the oldest record" {
  expect survivors(16, ["abc", "defghi"]) == ["defghi"]
}

test "a long record pushes out several short ones, and no more than it needs" {
  expect survivors(20, ["a", "b", "c", "d", "0123456789a"]) == ["d", "0123456789a"]
}

test "a record that meets the end of the ring comes in two parts" {
  ring = ring_of(16, ["abcd", "012345"])
  (front, back) = try ring.reader(2).first()
  expect front == "0123".bytes and back == "45".bytes
}

// Bytes that differ from one record to the next, and from one position to the next.
fn sample(number: Int, size: Size) -> List<u8> {
  List.filled_by(size, i => u8((number * 89 + i) % 251))
}

test "the end of the ring can fall anywhere in any three frames" {
  for capacity in 4..=16 {
    for head in 0..capacity {
      for a in 0..=capacity - 4 {
        for b in 0..=capacity - 4 {
          for c in 0..=capacity - 4 { check_three(capacity, head, [a, b, c]) }
        }
      }
    }
  }
}

// Compares every field but `history`, which only proofs have.
fn Ring.is_same_as(self, other: Ring<sector_size>) -> Bool {
  @bytes == other.bytes
    and @head == other.head
    and @newest_size == other.newest_size
    and @sector_end == other.sector_end
    and @checkpoints == other.checkpoints
}

// Pushes records of these sizes, and compares the ring with a plain list after each.
fn Ring.check(self, sizes: [Int]) {
  var ring = copy self, slow_ring = copy self, expected = List<List<u8>>()
  for number, size in sizes {
    ring.add(sample(number, size), number + 1)
    slow_ring.push(sample(number, size), number + 1)
    expected.push(sample(number, size))
    while expected.sum(record => 4 + record.size) > ring.capacity() { _ = expected.remove(0) }
    expect ring.held(number + 1) == expected and slow_ring.is_same_as(ring)
  }
}

fn check_three(capacity: Capacity, head: Size, sizes: [Int]) {
  Ring<16>.starting_at(capacity, head).check(sizes)
  Ring<5>.starting_at(capacity, head).check(sizes)
}

test "the oldest record is found over many laps, whatever the size of a sector" {
  var rng = random.new(u64(each(0..100)))
  capacity = rng.between(4, 600)
  sizes = List.filled_by(150, _ => {
    rng.between(0, if rng.chance(0.05) { capacity - 4 } else { (capacity - 4) / 10 })
  })

  Ring<1>.new(capacity).check(sizes)
  Ring<7>.new(capacity).check(sizes)
  Ring<64>.new(capacity).check(sizes)
  Ring<300>.new(capacity).check(sizes)
}

test "a link that needs three bytes can be cut after any of them" {
  capacity = 200_000
  var ring = Ring<4096>.starting_at(capacity, capacity - 10 - each(0..=4))
  records = [sample(0, 6), sample(1, 0x01_02_03), sample(2, 9)]
  for number, record in records { ring.add(record, number + 1) }
  expect ring.held(3) == records
}

test "a cleared ring is a new one but for its bytes, and none of those is read back" {
  var rng = random.new(u64(each(0..100)))
  capacity = rng.between(4, 100)
  var ring = Ring<16>.new(capacity)
  for number in 0..30 {
    ring.add(rng.bytes(rng.between(0, capacity - 4)), number + 1)
  }

  ring.clear()
  expect ring.held(0) == []
  expect ring.is_same_as(Ring { ..Ring<16>.new(capacity), bytes: ring.bytes })
  ring.check(List.filled_by(30, _ => rng.between(0, (capacity - 4) / 5)))
}
