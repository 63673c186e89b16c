// Reads a recorder's counts and records, in any phase.
part of flightrec

// Walks at most 32 KiB of the ring, however large that is.
pub fn Recorder.counts(self) -> Counts {
  claim never allocates
  claim never panics
  claim terminates
  claim before ring.link_at(_, at) { (at - @ring.head).abs() < longest_walk }
  claim ring.link_at.calls.size <= longest_walk / 4

  claim result.offered == result.held + result.overwritten + result.refused
  claim result.held >= 0 and result.overwritten >= 0
  claim result.offered == @offered and result.refused == @refused
  claim result.held == @held().size
  claim result.overwritten == lost_count(@lead_up() + @run_on(), @ring.capacity())

  held = @ring.reader(@stored()).remaining
  Counts { offered: @offered, held, overwritten: @stored() - held, refused: @refused }
}

// Returns the records that are held, oldest first, without copying them.
pub fn Recorder.records(self) -> Records {
  claim never allocates
  claim never panics
  claim terminates
  claim before ring.link_at(_, at) { (at - @ring.head).abs() < longest_walk }
  claim ring.link_at.calls.size <= longest_walk / 4

  claim result.remaining() == @held()

  // Nothing from after the trigger is ever lost, and nor is as much of what led up to it as fits
  // in the rest of the ring.
  spec safe = entries(@lead_up()[lost_count(@lead_up(), @ring.capacity() - @share)..], @run_on())
  claim result.remaining().last_items(safe.size) == safe

  proof history.run_on_costs_only_its_share(@lead_up(), @run_on(), @share, @ring.capacity())
  Records { reader: @ring.reader(@stored()), after_trigger: @stored_after_trigger }
}

// The last `after_trigger` of the reader's records were stored after the trigger. The reader
// already counts what's left, so this needn't count down as `SavedRecords` does.
pub type Records { reader: ring.Reader, after_trigger: Int }
  claim @after_trigger >= 0

// What `next` has yet to return.
pub spec fn Records.remaining(self) -> [Entry] {
  unread = @reader.unread()
  trigger_at = max(unread.size - @after_trigger, 0)
  entries(unread[..trigger_at], unread[trigger_at..])
}

pub Records is Iterator {
  fn next(edit self) -> Record? {
    claim never allocates
    claim never panics
    claim terminates
    claim if result is some(record) {
      (old self).remaining() == [record.entry()] + @remaining()
    } else {
      (old self).remaining() == [] and @remaining() == []
    }

    (front, back) = try @reader.next()
    Record { front, back, is_after_trigger: @reader.remaining < @after_trigger }
  }
}
