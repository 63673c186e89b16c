// Begins another recording in the same ring.
part of flightrec

// Discards a frozen recording, whether or not it was read or saved, and begins another in the same
// ring. Returns false, and changes nothing, if the recorder isn't frozen or a save is under way.
pub fn Recorder.rearm(edit self) -> Bool {
  claim never allocates
  claim never panics
  claim terminates
  claim never uses ring.link_at  // It doesn't walk the records that it forgets.

  claim result == (old @phase is :frozen and (old self).unsaved() == [])
  claim if result {
    @phase is :armed
      and not @was_triggered
      and @offered == 0
      and @refused == 0
      and @share_left == @share
      and @lead_up() == []
      and @run_on() == []
      and @unsaved() == []
  } else {
    identical(self, old self)
  }

  // The rest of a save is still in the ring, where new records would overwrite it.
  if @phase is not :frozen or @save is not none { return false }

  @ring.clear()
  @phase = :armed
  @was_triggered = false
  @share_left = @share
  @offered = 0
  @refused = 0
  @stored_after_trigger = 0
  true
}
