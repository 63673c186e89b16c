// The calls that save a frozen recorder's log. log_writer.stet works out each piece's bytes.
part of flightrec

import ./log_format { Header }

// How a claim describes a log.
pub type Contents = log_format.Contents

// What a log of this recorder should say.
pub spec fn Recorder.contents(self) -> Contents {
  claim result.is_possible() and result.held() == @held() and result.run_on() == @run_on()

  prove @lead_up() + @run_on() == @ring.history

  overwritten = lost_count(@ring.history, @ring.capacity())
  Contents {
    was_triggered: @was_triggered,
    capacity: @ring.capacity(),
    share: @share,
    records: @ring.history[overwritten..],
    after_trigger: @run_on().size,
    overwritten,
    refused: @refused,
  }
}

// The bytes that `save_piece` has yet to give.
pub spec fn Recorder.unsaved(self) -> [u8] {
  if @save is some(save) { save.untaken() } else { [] }
}

// Begins a save of the log as it is now, in place of any earlier save. Returns false, and changes
// nothing, unless the recorder is frozen. Like `counts`, it walks at most 32 KiB of the ring.
pub fn Recorder.begin_save(edit self) -> Bool {
  claim never allocates
  claim never panics
  claim terminates
  claim before ring.link_at(_, at) { (at - old @ring.head).abs() < longest_walk }
  claim ring.link_at.calls.size <= longest_walk / 4

  claim result == (old @phase is :frozen) and @phase == old @phase
  claim if result {
    @unsaved() == (old self).contents().encoding()
  } else {
    identical(self, old self)
  }

  if @phase is not :frozen { return false }

  reader = @ring.reader(@stored())
  header = Header {
    was_triggered: @was_triggered,
    capacity: @ring.capacity(),
    share: @share,
    held: reader.remaining,
    after_trigger: @stored_after_trigger,
    overwritten: @stored() - reader.remaining,
    refused: @refused,
  }

  @save = Save.new(header, @ring, reader.bookmark(), proof_only(@contents()))
  true
}

// Puts the save's next bytes at the start of `buffer`, and returns how many. They fill it unless
// fewer remain.
pub fn Recorder.save_piece(edit self, edit buffer: [u8]) -> Size {
  claim never allocates
  claim never panics
  claim terminates
  claim never uses Ring.reader  // It keeps its place, and never searches for it.
  claim ring.Reader.next.calls.size <= buffer.size / 4 + 2

  spec unsaved = (old self).unsaved()
  claim result == min(buffer.size, unsaved.size) and @phase == old @phase
  claim buffer[..result] == unsaved[..result] and buffer[result..] == (old buffer)[result..]
  claim @unsaved() == unsaved[result..]

  edit save = @save else return 0
  size = min(buffer.size, save.remaining())
  save.fill(@ring, edit buffer[..size])
  if save.remaining() == 0 { @save = none }
  size
}

// Ends a save without taking the rest of it, so that the recorder can be rearmed. Returns false,
// and changes nothing, if no save is under way.
pub fn Recorder.give_up_save(edit self) -> Bool {
  claim never allocates
  claim never panics
  claim terminates
  claim never uses ring.link_at  // It doesn't walk the records that it leaves unsaved.
  claim never uses Save.fill     // Nor does it take the rest of the log, just to drop it.

  claim result == ((old self).unsaved() != [])
  claim @unsaved() == [] and @phase == old @phase
  claim result or identical(self, old self)

  if @save is none { return false }

  @save = none
  true
}

// How many bytes `save_piece` has yet to give, which is 0 with no save under way.
pub fn Recorder.save_remaining(self) -> Size {
  claim never allocates
  claim never panics
  claim terminates
  claim result == @unsaved().size

  if @save is some(save) { save.remaining() } else { 0 }
}
