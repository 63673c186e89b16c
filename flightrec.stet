// A flight recorder: a fixed ring of variable-length records that overwrites the oldest, counts
// what it loses and freezes soon after a trigger.

pub module

must only panic explicitly

part opening

import ./history { entries, lost_count, space_for }
import ./log_format { Header, contents_of, is_log, records_in, skip_records }
import ./ring { Ring }
import ./log_writer { Save }

// The bytes that each record takes up in the ring, beyond its own.
pub const record_overhead = ring.link_size

// The size of the ring in bytes, from 4 to 4 GiB.
pub type Capacity = ring.Capacity

// Smaller sectors make counting quicker, but take `append` off its fast path more often.
const sector_size = 32 << 10

// The most of the ring that `counts` and `records` may walk, as README.md promises. It's apart from
// `sector_size`, so that enlarging that fails their proofs.
const longest_walk = 32 << 10

pub type Percent = Int where 0 <= it <= 100

// A recording only ever moves from left to right through these. `rearm` begins another.
pub type Phase = armed | triggered | frozen

// Its records, its counts and its trigger are those of one recording, which began with `new` or
// with the last `rearm` that returned true.
pub type Recorder {
  ring: Ring<sector_size>,
  pub readonly phase: Phase = :armed,
  // Whether any call of `trigger` has returned true, even if nothing was stored after it.
  pub readonly was_triggered: Bool = false,
  // How many bytes of the ring recording may fill after a trigger.
  pub readonly share: Size,
  // The bytes of the share that no record or its overhead has used, even once the ring is frozen.
  pub readonly share_left: Size,
  pub readonly offered: Int = 0,
  pub readonly refused: Int = 0,
  stored_after_trigger: Int = 0,
  save: Save? = none,  // The latest one, which may have been taken to its end.
}
  claim 0 <= @refused <= @offered

  // Each record that wasn't refused went into the ring.
  claim @offered == @ring.history.size + @refused
  claim 0 <= @stored_after_trigger <= @ring.history.size
  claim if not @was_triggered { @stored_after_trigger == 0 }
  claim @phase is :frozen or @was_triggered == (@phase is :triggered)

  // All that's stored after a trigger fits in the share.
  claim space_for(@run_on()) + @share_left == @share and @share <= @ring.capacity()

  // A save reads straight from the ring, so that has to stay as it was.
  claim if @save is some(save) { @phase is :frozen and save.is_of(@ring) }

  // The rest bind only methods, so any new call that edits a recorder has to be one.
  claim every pub method {
    @ring.capacity() == (old @ring).capacity() and @share == old @share
  }

  // Only `rearm` thaws a frozen ring, changes it or moves the mark of its trigger.
  claim every pub method except [rearm] {
    if old @phase is :frozen {
      @phase is :frozen
        and identical(@ring, old @ring)
        and @offered - @refused == old @offered - old @refused
        and @stored_after_trigger == old @stored_after_trigger
    }
  }

  // Only `freeze` can end the recording while most of the share could still be used.
  claim every pub method except [freeze] {
    if old @phase is not :frozen and @phase is :frozen {
      2 * @share_left <= @share or @share_left < 4
    }
  }

  // Only `rearm` renews the share after a trigger.
  claim every pub method except [rearm] {
    if old @phase is not :armed { @phase is not :armed and @share_left <= old @share_left }
  }

  // Within a recording, only `trigger` changes whether there was one.
  claim every pub method except [trigger, rearm] { @was_triggered == old @was_triggered }

  // Within a recording, only `append` changes the records or their counts.
  claim every pub method except [append, rearm] {
    identical(@ring, old @ring)
      and @offered == old @offered
      and @refused == old @refused
      and @share_left == old @share_left
      and @stored_after_trigger == old @stored_after_trigger
  }

  // No other call disturbs a save. `rearm` only drops one that's been taken to its end.
  claim every pub method except [begin_save, save_piece, give_up_save, rearm] {
    identical(@save, old @save)
  }

// How a claim describes a record: by its `bytes` and `is_after_trigger`.
pub type Entry = history.Entry

// Every record that was stored before the trigger, or so far if there has been none.
pub spec fn Recorder.lead_up(self) -> [[u8]] {
  @ring.history[..@ring.history.size - @stored_after_trigger]
}

// Every record that was stored after the trigger.
pub spec fn Recorder.run_on(self) -> [[u8]] { @ring.history.last_items(@stored_after_trigger) }

// All that was stored, less only as many of the oldest as have to go for the rest to fit.
pub spec fn Recorder.held(self) -> [Entry] {
  entries(@lead_up(), @run_on())[lost_count(@lead_up() + @run_on(), @ring.capacity())..]
}

// How a claim describes a log.
pub type Contents = log_format.Contents

// What a log of this recorder should say.
pub spec fn Recorder.contents(self) -> Contents {
  claim result.is_possible() and result.held() == @held() and result.run_on() == @run_on()

  prove @lead_up() + @run_on() == @ring.history

  overwritten = lost_count(@ring.history, @ring.capacity())
  Contents {
    was_triggered: @was_triggered,
    capacity: @ring.capacity(),
    share: @share,
    records: @ring.history[overwritten..],
    after_trigger: @run_on().size,
    overwritten,
    refused: @refused,
  }
}

// The bytes that `save_piece` has yet to give.
pub spec fn Recorder.unsaved(self) -> [u8] {
  if @save is some(save) { save.untaken() } else { [] }
}

// What became of a record that was offered.
pub type Outcome =
  | stored
  | too_large  // It doesn't fit in the ring, or in a share of which over half is still unused.
  | too_late   // The ring was frozen, or froze because the record overran a half-used share.

// Every record that was offered is in exactly one of `held`, `overwritten` and `refused`.
pub data Counts { offered: Int, held: Int, overwritten: Int, refused: Int }

// Allocates all the memory that the recorder will ever use. `percent_after` is the share of the
// ring that recording may go on to fill after a trigger.
pub fn Recorder.new(capacity: Capacity, percent_after: Percent) -> Recorder {
  claim never panics
  claim terminates
  claim result.phase is :armed and result.offered == 0 and result.refused == 0
  claim not result.was_triggered
  claim result.lead_up() == [] and result.run_on() == []
  claim result.max_record_size() == capacity - 4
  claim result.share_left * 100 <= capacity * percent_after < (result.share_left + 1) * 100
  claim result.share == result.share_left

  share = capacity * percent_after / 100
  Recorder { ring: Ring<sector_size>.new(capacity), share, share_left: share }
}

pub fn Recorder.max_record_size(self) -> Size {
  claim never allocates
  claim never panics
  claim terminates

  @ring.capacity() - record_overhead
}

// How many records this recording has stored, whether or not they're still held.
fn Recorder.stored(self) -> Int { @offered - @refused }

// Copies a record into the ring, pushing out as many of the oldest as it needs room for. A record
// that's refused is counted, and pushes out nothing.
pub inline fn Recorder.append(edit self, record: [u8]) -> Outcome {
  claim never allocates
  claim terminates
  claim never panics except [count_one]
  claim never uses ring.link_at  // It doesn't walk the records that it overwrites.

  spec space = record.size + 4
  spec overruns_early =
    old @phase is :triggered and space > old @share_left and 2 * old @share_left > old @share
  claim (result is :too_large) == (space > @ring.capacity() or overruns_early)
  claim (result is :stored)
    == (space <= @ring.capacity() and match old @phase {
      :armed => true
      :triggered => space <= old @share_left
      :frozen => false
    })

  // A record that's stored goes into the ring as it was given, on its own side of the trigger.
  spec is_armed = old @phase is :armed
  claim @lead_up()
    == (old self).lead_up() + if result is :stored and is_armed { [record] } else { [] }
  claim @run_on()
    == (old self).run_on() + if result is :stored and not is_armed { [record] } else { [] }

  // The record is counted exactly once, and a refusal costs no other record.
  claim @offered == old @offered + 1
  claim if result is :stored {
    @refused == old @refused
  } else {
    @refused == old @refused + 1 and identical(@ring, old @ring)
  }

  // The share pays for all that's stored after a trigger, and for nothing else.
  claim @share_left
    == old @share_left - if result is :stored and old @phase is :triggered { space } else { 0 }

  // The ring freezes when the share is spent or a record is too late, and no sooner.
  claim @phase == match result {
    :stored if old @phase is :triggered and @share_left < 4 => Phase.frozen
    :stored | :too_large => old @phase
    :too_late => Phase.frozen
  }

  if @phase is :armed and @ring.try_push(record) {
    count_one(edit @offered)
    return :stored
  }

  // No call from here takes self without being inlined, so a caller can keep it in registers.
  outcome = @outcome_for(record.size)
  match outcome {
    :stored => @store(record)
    :too_large => @count_refusal()
    :too_late => {
      @count_refusal()
      @freeze()  // Otherwise a ring with a few bytes of its share left might never freeze.
    }
  }

  outcome
}

inline fn Recorder.outcome_for(self, record_size: Size) -> Outcome {
  if record_size > @max_record_size() { return :too_large }

  match @phase {
    :armed => :stored
    :triggered if record_overhead + record_size <= @share_left => :stored
    :triggered => outcome_of_overrun(@share, @share_left)
    :frozen => :too_late
  }
}

// Keep this test out of the arms of `outcome_for`. As a guard there, it costs the fast path of
// `append` a register, and bench/day.stet about 4%.
fn outcome_of_overrun(share: Size, share_left: Size) -> Outcome {
  if 2 * share_left > share { :too_large } else { :too_late }
}

// Counts a record and pushes it, and if it comes after a trigger, charges it to the share.
inline fn Recorder.store(edit self, record: [u8]) {
  proved require @outcome_for(record.size) is :stored

  count_one(edit @offered)
  @ring.push(record, @offered - @refused)
  if @phase is :triggered {
    @share_left -= record_overhead + record.size
    count_one(edit @stored_after_trigger)
    @freeze_if_share_is_spent()
  }
}

inline fn Recorder.count_refusal(edit self) {
  count_one(edit @offered)
  count_one(edit @refused)
}

// This overflows after 2^63 records, which is the only way that `append` can panic.
inline fn count_one(edit count: Int) { count += 1 }

// Lets recording run on for the share that was given to `new`, and then freezes the ring. Returns
// false, and changes nothing, if the recorder was already triggered or frozen.
pub fn Recorder.trigger(edit self) -> Bool {
  claim never allocates
  claim never panics
  claim terminates
  claim result == (old @phase is :armed)
  claim @was_triggered == (result or old @was_triggered)
  claim if result {
    @phase == if @share_left < 4 { Phase.frozen } else { Phase.triggered }
  } else {
    identical(self, old self)
  }

  if @phase is not :armed { return false }

  @phase = :triggered
  @was_triggered = true
  @freeze_if_share_is_spent()
  true
}

inline fn Recorder.freeze_if_share_is_spent(edit self) {
  if @share_left < record_overhead { @freeze() }
}

// Freezes the ring now, as when the ride has gone quiet before its share was used up.
pub fn Recorder.freeze(edit self) {
  claim never allocates
  claim never panics
  claim terminates
  claim @phase is :frozen

  @phase = :frozen
}

// Discards a frozen recording, whether or not it was read or saved, and begins another in the same
// ring. Returns false, and changes nothing, if the recorder isn't frozen or a save is under way.
pub fn Recorder.rearm(edit self) -> Bool {
  claim never allocates
  claim never panics
  claim terminates
  claim never uses ring.link_at  // It doesn't walk the records that it forgets.

  claim result == (old @phase is :frozen and (old self).unsaved() == [])
  claim if result {
    @phase is :armed
      and not @was_triggered
      and @offered == 0
      and @refused == 0
      and @share_left == @share
      and @lead_up() == []
      and @run_on() == []
      and @unsaved() == []
  } else {
    identical(self, old self)
  }

  // The rest of a save is still in the ring, where new records would overwrite it.
  if @phase is not :frozen or @save_remaining() > 0 { return false }

  @ring.clear()
  @phase = :armed
  @was_triggered = false
  @share_left = @share
  @offered = 0
  @refused = 0
  @stored_after_trigger = 0
  @save = none
  true
}

// Walks at most 32 KiB of the ring, however large that is.
pub fn Recorder.counts(self) -> Counts {
  claim never allocates
  claim never panics
  claim terminates
  claim before ring.link_at(_, at) { (at - @ring.head).abs() < longest_walk }
  claim ring.link_at.calls.size <= longest_walk / 4

  claim result.offered == result.held + result.overwritten + result.refused
  claim result.held >= 0 and result.overwritten >= 0
  claim result.offered == @offered and result.refused == @refused
  claim result.held == @held().size
  claim result.overwritten == lost_count(@lead_up() + @run_on(), @ring.capacity())

  held = @ring.reader(@stored()).remaining
  Counts { offered: @offered, held, overwritten: @stored() - held, refused: @refused }
}

// Returns the records that are held, oldest first, without copying them.
pub fn Recorder.records(self) -> Records {
  claim never allocates
  claim never panics
  claim terminates
  claim before ring.link_at(_, at) { (at - @ring.head).abs() < longest_walk }
  claim ring.link_at.calls.size <= longest_walk / 4

  claim result.remaining() == @held()

  // Nothing from after the trigger is ever lost, and nor is as much of what led up to it as fits
  // in the rest of the ring.
  spec safe = entries(@lead_up()[lost_count(@lead_up(), @ring.capacity() - @share)..], @run_on())
  claim result.remaining().last_items(safe.size) == safe

  proof history.run_on_costs_only_its_share(@lead_up(), @run_on(), @share, @ring.capacity())
  Records { reader: @ring.reader(@stored()), after_trigger: @stored_after_trigger }
}

// Begins a save of the log as it is now, in place of any earlier save. Returns false, and changes
// nothing, unless the recorder is frozen. Like `counts`, it walks at most 32 KiB of the ring.
pub fn Recorder.begin_save(edit self) -> Bool {
  claim never allocates
  claim never panics
  claim terminates
  claim before ring.link_at(_, at) { (at - old @ring.head).abs() < longest_walk }
  claim ring.link_at.calls.size <= longest_walk / 4

  claim result == (old @phase is :frozen) and @phase == old @phase
  claim if result {
    @unsaved() == (old self).contents().encoding()
  } else {
    identical(self, old self)
  }

  if @phase is not :frozen { return false }

  reader = @ring.reader(@stored())
  header = Header {
    was_triggered: @was_triggered,
    capacity: @ring.capacity(),
    share: @share,
    held: reader.remaining,
    after_trigger: @stored_after_trigger,
    overwritten: @stored() - reader.remaining,
    refused: @refused,
  }

  @save = Save.new(header, @ring, reader.bookmark(), proof_only(@contents()))
  true
}

// Puts the save's next bytes at the start of `buffer`, and returns how many. They fill it unless
// fewer remain.
pub fn Recorder.save_piece(edit self, edit buffer: [u8]) -> Size {
  claim never allocates
  claim never panics
  claim terminates
  claim never uses Ring.reader  // It keeps its place, and never searches for it.
  claim ring.Reader.next.calls.size <= buffer.size / 4 + 2

  spec unsaved = (old self).unsaved()
  claim result == min(buffer.size, unsaved.size) and @phase == old @phase
  claim buffer[..result] == unsaved[..result] and buffer[result..] == (old buffer)[result..]
  claim @unsaved() == unsaved[result..]

  edit save = @save else return 0
  size = min(buffer.size, save.remaining())
  save.fill(@ring, edit buffer[..size])
  size
}

// Ends a save without taking the rest of it, so that the recorder can be rearmed. Returns false,
// and changes nothing, if no save is under way.
pub fn Recorder.give_up_save(edit self) -> Bool {
  claim never allocates
  claim never panics
  claim terminates
  claim never uses ring.link_at  // It doesn't walk the records that it leaves unsaved.
  claim never uses Save.fill     // Nor does it take the rest of the log, just to drop it.

  claim result == ((old self).unsaved() != [])
  claim @unsaved() == [] and @phase == old @phase
  claim result or identical(self, old self)

  if @save_remaining() == 0 { return false }

  @save = none
  true
}

// How many bytes `save_piece` has yet to give, which is 0 with no save under way.
pub fn Recorder.save_remaining(self) -> Size {
  claim never allocates
  claim never panics
  claim terminates
  claim result == @unsaved().size

  if @save is some(save) { save.remaining() } else { 0 }
}

// The last `after_trigger` of the reader's records were stored after the trigger.
pub type Records { reader: ring.Reader, after_trigger: Int }
  claim @after_trigger >= 0

// What `next` has yet to return.
pub spec fn Records.remaining(self) -> [Entry] {
  unread = @reader.unread()
  trigger_at = max(unread.size - @after_trigger, 0)
  entries(unread[..trigger_at], unread[trigger_at..])
}

pub Records is Iterator {
  fn next(edit self) -> Record? {
    claim never allocates
    claim never panics
    claim terminates
    claim if result is some(record) {
      (old self).remaining() == [record.entry()] + @remaining()
    } else {
      (old self).remaining() == [] and @remaining() == []
    }

    (front, back) = try @reader.next()
    Record { front, back, is_after_trigger: @reader.remaining < @after_trigger }
  }
}

// One record, borrowed from the ring or from a saved log.
pub type Record { front: [u8], back: [u8], pub readonly is_after_trigger: Bool }

pub spec fn Record.entry(self) -> Entry {
  Entry { bytes: @front + @back, is_after_trigger: @is_after_trigger }
}

pub fn Record.size(self) -> Int {
  claim never allocates
  claim never panics
  claim terminates
  claim result == @entry().bytes.size

  @front.size + @back.size
}

// Returns a copy of the record, exactly as it was written.
pub fn Record.bytes(self) -> List<u8> {
  claim never panics
  claim terminates
  claim result == @entry().bytes

  concat([@front, @back])
}

// Returns the record in two parts, without copying it. The second part is empty unless the end of
// the ring cuts the record.
pub fn Record.parts(self) -> ([u8], [u8]) {
  claim never allocates
  claim never panics
  claim terminates
  claim result.0 + result.1 == @entry().bytes

  (@front, @back)
}
