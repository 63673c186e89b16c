// A flight recorder: a fixed ring of variable-length records that overwrites the oldest, counts
// what it loses and freezes soon after a trigger.
//
// This file has the recorder, its rules and the calls that record. Its parts have the other calls.

pub module

must only panic explicitly

part record, reading, saving, opening, rearming

import ./framing
import ./history { entries, lost_count, space_for }
import ./log_writer { Save }
import ./ring { Ring }

// The bytes that each record takes up in the ring, beyond its own.
pub const record_overhead = framing.record_overhead

// The size of the ring in bytes, from 4 to 4 GiB.
pub type Capacity = ring.Capacity

// Smaller sectors make counting quicker, but take `append` off its fast path more often.
const sector_size = 32 << 10

// The most of the ring that `counts` and `records` may walk, as README.md promises. It's apart from
// `sector_size`, so that enlarging that fails their proofs.
const longest_walk = 32 << 10

pub type Percent = Int where 0 <= it <= 100

// A recording only ever moves from left to right through these. `rearm` begins another.
pub type Phase = armed | triggered | frozen

// Its records, its counts and its trigger are those of one recording, which began with `new` or
// with the last `rearm` that returned true.
pub type Recorder {
  ring: Ring<sector_size>,
  pub readonly phase: Phase = :armed,
  // Whether any call of `trigger` has returned true, even if nothing was stored after it.
  pub readonly was_triggered: Bool = false,
  // How many bytes of the ring recording may fill after a trigger.
  pub readonly share: Size,
  // The bytes of the share that no record or its overhead has used, even once the ring is frozen.
  pub readonly share_left: Size,
  pub readonly offered: Int = 0,
  pub readonly refused: Int = 0,
  stored_after_trigger: Int = 0,
  save: Save? = none,  // The one that's under way, if any.
}
  claim 0 <= @refused <= @offered

  // Each record that wasn't refused went into the ring.
  claim @offered == @ring.history.size + @refused
  claim 0 <= @stored_after_trigger <= @ring.history.size
  claim if not @was_triggered { @stored_after_trigger == 0 }
  claim @phase is :frozen or @was_triggered == (@phase is :triggered)

  // All that's stored after a trigger fits in the share.
  claim space_for(@run_on()) + @share_left == @share and @share <= @ring.capacity()

  // A save reads straight from the ring, so that has to stay as it was.
  claim if @save is some(save) { @phase is :frozen and save.is_of(@ring) }

  // A save is dropped as its last byte is taken, so `none` is the only way to have none under way.
  claim if @save is some(save) { save.remaining() > 0 }

  // The rest bind only methods, so any new call that edits a recorder has to be one.
  claim every pub method {
    @ring.capacity() == (old @ring).capacity() and @share == old @share
  }

  // Only `rearm` thaws a frozen ring, changes it or moves the mark of its trigger.
  claim every pub method except [rearm] {
    if old @phase is :frozen {
      @phase is :frozen
        and identical(@ring, old @ring)
        and @offered - @refused == old @offered - old @refused
        and @stored_after_trigger == old @stored_after_trigger
    }
  }

  // Only `freeze` can end the recording while most of the share could still be used.
  claim every pub method except [freeze] {
    if old @phase is not :frozen and @phase is :frozen {
      2 * @share_left <= @share or @share_left < 4
    }
  }

  // Only `rearm` renews the share after a trigger.
  claim every pub method except [rearm] {
    if old @phase is not :armed { @phase is not :armed and @share_left <= old @share_left }
  }

  // Within a recording, only `trigger` changes whether there was one.
  claim every pub method except [trigger, rearm] { @was_triggered == old @was_triggered }

  // Within a recording, only `append` changes the records or their counts.
  claim every pub method except [append, rearm] {
    identical(@ring, old @ring)
      and @offered == old @offered
      and @refused == old @refused
      and @share_left == old @share_left
      and @stored_after_trigger == old @stored_after_trigger
  }

  // No other call disturbs a save.
  claim every pub method except [begin_save, save_piece, give_up_save] {
    identical(@save, old @save)
  }

// Every record that was stored before the trigger, or so far if there has been none.
pub spec fn Recorder.lead_up(self) -> [[u8]] {
  @ring.history[..@ring.history.size - @stored_after_trigger]
}

// Every record that was stored after the trigger.
pub spec fn Recorder.run_on(self) -> [[u8]] { @ring.history.last_items(@stored_after_trigger) }

// All that was stored, less only as many of the oldest as have to go for the rest to fit.
pub spec fn Recorder.held(self) -> [Entry] {
  entries(@lead_up(), @run_on())[lost_count(@lead_up() + @run_on(), @ring.capacity())..]
}

// What became of a record that was offered.
pub type Outcome =
  | stored
  | too_large  // It doesn't fit in the ring, or in a share of which over half is still unused.
  | too_late   // The ring was frozen, or froze because the record overran a half-used share.

// Allocates all the memory that the recorder will ever use. `percent_after` is the share of the
// ring that recording may go on to fill after a trigger.
pub fn Recorder.new(capacity: Capacity, percent_after: Percent) -> Recorder {
  claim never panics
  claim terminates
  claim result.phase is :armed and result.offered == 0 and result.refused == 0
  claim not result.was_triggered
  claim result.lead_up() == [] and result.run_on() == []
  claim result.max_record_size() == capacity - 4
  claim result.share_left * 100 <= capacity * percent_after < (result.share_left + 1) * 100
  claim result.share == result.share_left

  share = capacity * percent_after / 100
  Recorder { ring: Ring<sector_size>.new(capacity), share, share_left: share }
}

pub fn Recorder.max_record_size(self) -> Size {
  claim never allocates
  claim never panics
  claim terminates

  @ring.capacity() - record_overhead
}

// How many records this recording has stored, whether or not they're still held.
fn Recorder.stored(self) -> Int { @offered - @refused }

// Copies a record into the ring, pushing out as many of the oldest as it needs room for. A record
// that's refused is counted, and pushes out nothing.
pub inline fn Recorder.append(edit self, record: [u8]) -> Outcome {
  claim never allocates
  claim terminates
  claim never panics except [count_one]
  claim never uses ring.link_at  // It doesn't walk the records that it overwrites.

  spec space = record.size + 4
  spec overruns_early =
    old @phase is :triggered and space > old @share_left and 2 * old @share_left > old @share
  claim (result is :too_large) == (space > @ring.capacity() or overruns_early)
  claim (result is :stored)
    == (space <= @ring.capacity() and match old @phase {
      :armed => true
      :triggered => space <= old @share_left
      :frozen => false
    })

  // A record that's stored goes into the ring as it was given, on its own side of the trigger.
  spec is_armed = old @phase is :armed
  claim @lead_up()
    == (old self).lead_up() + if result is :stored and is_armed { [record] } else { [] }
  claim @run_on()
    == (old self).run_on() + if result is :stored and not is_armed { [record] } else { [] }

  // The record is counted exactly once, and a refusal costs no other record.
  claim @offered == old @offered + 1
  claim if result is :stored {
    @refused == old @refused
  } else {
    @refused == old @refused + 1 and identical(@ring, old @ring)
  }

  // The share pays for all that's stored after a trigger, and for nothing else.
  claim @share_left
    == old @share_left - if result is :stored and old @phase is :triggered { space } else { 0 }

  // The ring freezes when the share is spent or a record is too late, and no sooner.
  claim @phase == match result {
    :stored if old @phase is :triggered and @share_left < 4 => Phase.frozen
    :stored | :too_large => old @phase
    :too_late => Phase.frozen
  }

  if @phase is :armed and @ring.try_push(record) {
    count_one(edit @offered)
    return :stored
  }

  // No call from here takes self without being inlined, so a caller can keep it in registers.
  outcome = @outcome_for(record.size)
  match outcome {
    :stored => @store(record)
    :too_large => @count_refusal()
    :too_late => {
      @count_refusal()
      @freeze()  // Otherwise a ring with a few bytes of its share left might never freeze.
    }
  }

  outcome
}

inline fn Recorder.outcome_for(self, record_size: Size) -> Outcome {
  if record_size > @max_record_size() { return :too_large }

  match @phase {
    :armed => :stored
    :triggered if record_overhead + record_size <= @share_left => :stored
    :triggered => outcome_of_overrun(@share, @share_left)
    :frozen => :too_late
  }
}

// Keep this test out of the arms of `outcome_for`. As a guard there, it costs the fast path of
// `append` a register, and bench/day.stet about 4%.
fn outcome_of_overrun(share: Size, share_left: Size) -> Outcome {
  if 2 * share_left > share { :too_large } else { :too_late }
}

// Counts a record and pushes it, and if it comes after a trigger, charges it to the share.
inline fn Recorder.store(edit self, record: [u8]) {
  proved require @outcome_for(record.size) is :stored

  // This can't call `stored()`, since the recorder's claims don't hold between the count and the
  // push. Calling it first, and adding one, would cost an instruction for each record.
  count_one(edit @offered)
  @ring.push(record, @offered - @refused)
  if @phase is :triggered {
    @share_left -= record_overhead + record.size
    count_one(edit @stored_after_trigger)
    @freeze_if_share_is_spent()
  }
}

inline fn Recorder.count_refusal(edit self) {
  count_one(edit @offered)
  count_one(edit @refused)
}

// This overflows after 2^63 records, which is the only way that `append` can panic.
inline fn count_one(edit count: Int) { count += 1 }

// Lets recording run on for the share that was given to `new`, and then freezes the ring. Returns
// false, and changes nothing, if the recorder was already triggered or frozen.
pub fn Recorder.trigger(edit self) -> Bool {
  claim never allocates
  claim never panics
  claim terminates
  claim result == (old @phase is :armed)
  claim @was_triggered == (result or old @was_triggered)
  claim if result {
    @phase == if @share_left < 4 { Phase.frozen } else { Phase.triggered }
  } else {
    identical(self, old self)
  }

  if @phase is not :armed { return false }

  @phase = :triggered
  @was_triggered = true
  @freeze_if_share_is_spent()
  true
}

inline fn Recorder.freeze_if_share_is_spent(edit self) {
  if @share_left < record_overhead { @freeze() }
}

// Freezes the ring now, as when the ride has gone quiet before its share was used up.
pub fn Recorder.freeze(edit self) {
  claim never allocates
  claim never panics
  claim terminates
  claim @phase is :frozen

  @phase = :frozen
}
