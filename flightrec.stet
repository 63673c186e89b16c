// A flight recorder: a fixed ring of variable-length records that overwrites the oldest, counts
// what it loses and freezes soon after a trigger.

pub module

import ./ring { Ring }

// The bytes that each record takes up in the ring, beyond its own.
pub const record_overhead = ring.link_size

// The size of the ring in bytes, from 4 to 4 GiB.
pub type Capacity = ring.Capacity

pub type Percent = Int where 0 <= it <= 100

// A recorder only ever moves from left to right through these.
pub type Phase = armed | triggered | frozen

pub type Recorder {
  ring: Ring,
  pub readonly phase: Phase = :armed,
  // The bytes that may still be written after a trigger, including each record's overhead.
  pub readonly share_left: Size,
  stored_before_trigger: Int? = none,
  too_large: Int = 0,
  too_late: Int = 0,
} where too_large >= 0, too_late >= 0

// What became of a record that was offered.
pub type Outcome =
  | stored
  | too_large  // It wouldn't fit even in an empty ring.
  | too_late   // The ring was frozen, or froze because the record didn't fit in the share.

// Every record that was offered is in exactly one of `held`, `overwritten` and `refused`.
pub data Counts { offered: Int, held: Int, overwritten: Int, refused: Int }

// Allocates the ring, which is all the memory that the recorder will ever use. `percent_after` is
// the share of the ring that recording may go on to fill after a trigger.
pub fn Recorder.new(capacity: Capacity, percent_after: Percent) -> Recorder {
  Recorder { ring: Ring.new(capacity), share_left: capacity * percent_after / 100 }
}

pub fn Recorder.max_record_size(self) -> Size { @ring.capacity() - record_overhead }

// Copies a record into the ring, pushing out as many of the oldest as it needs room for. A record
// that's refused is counted, and pushes out nothing.
pub fn Recorder.append(edit self, record: [u8]) -> Outcome {
  if record.size > @max_record_size() {
    @too_large += 1
    return :too_large
  }

  if @phase is not :armed and not @spend_share(record_overhead + record.size) {
    @too_late += 1
    return :too_late
  }

  @ring.push(record)
  :stored
}

// Returns whether the share had that much left. If it didn't, the ring freezes, so that shorter
// records can't follow and hide the gap.
fn Recorder.spend_share(edit self, space: Size) -> Bool {
  if @phase is :frozen or space > @share_left {
    @freeze()
    return false
  }

  @share_left -= space
  @freeze_if_share_is_spent()
  true
}

// Lets recording run on for the share that was given to `new`, and then freezes the ring. Returns
// false, and changes nothing, if the recorder was already triggered or frozen.
pub fn Recorder.trigger(edit self) -> Bool {
  if @phase is not :armed { return false }

  @phase = :triggered
  @stored_before_trigger = @ring.pushed
  @freeze_if_share_is_spent()
  true
}

fn Recorder.freeze_if_share_is_spent(edit self) {
  if @share_left < record_overhead { @freeze() }
}

// Freezes the ring now, as when the ride has gone quiet before its share was used up.
pub fn Recorder.freeze(edit self) { @phase = :frozen }

// Visits every record that's held, so keep it out of the control loop.
pub fn Recorder.counts(self) -> Counts {
  held = @ring.reader().remaining
  refused = @too_large + @too_late
  Counts { offered: @ring.pushed + refused, held, overwritten: @ring.pushed - held, refused }
}

// Returns the records that are held, oldest first, without copying them.
pub fn Recorder.records(self) -> Records {
  after_trigger = if @stored_before_trigger is some(before) { @ring.pushed - before } else { 0 }
  Records { reader: @ring.reader(), after_trigger }
}

// The last `after_trigger` of the reader's records were stored after the trigger.
pub type Records { reader: ring.Reader, after_trigger: Int }

pub Records is Iterator {
  fn next(edit self) -> Record? {
    (front, back) = try @reader.next()
    Record { front, back, is_after_trigger: @reader.remaining < @after_trigger }
  }
}

// One record, borrowed from the ring.
pub type Record { front: [u8], back: [u8], pub readonly is_after_trigger: Bool }

pub fn Record.size(self) -> Int { @front.size + @back.size }

// Returns a copy of the record, exactly as it was written.
pub fn Record.bytes(self) -> List<u8> { concat([@front, @back]) }

// Returns the record in two parts, without copying it. The second part is empty unless the end of
// the ring cuts the record.
pub fn Record.parts(self) -> ([u8], [u8]) { (@front, @back) }
