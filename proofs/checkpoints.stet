// Why a checkpoint can still be trusted when the head comes back to its sector.
part of ring

// How far the head has to move to reach `place`, which is a whole lap if it's there now.
spec fn distance_to(place: Int, head: Int, capacity: Int) -> Int {
  if place > head { place - head } else { place - head + capacity }
}

// `at` is where this record's frame starts, and the head hasn't passed it since.
spec fn is_start_of(at: Int, number: Int, history: [[u8]], head: Int, capacity: Int) -> Bool {
  0 <= number <= history.size
    and 0 <= at < capacity
    and age(history, number) <= capacity
    and (at == head - age(history, number) or at == head - age(history, number) + capacity)
}

// The checkpoint is the place between two frames, and the head will reach `end`, the end of its
// sector, before it can pass that place.
spec fn Checkpoint.is_sound(self, end: Int, history: [[u8]], head: Int, capacity: Int) -> Bool {
  is_start_of(@at, @pushed, history, head, capacity)
    and @previous_size == size_before(history, @pushed)
    and age(history, @pushed) + distance_to(end, head, capacity) <= capacity
}

// Every frame before the checkpoint started before `end`, so a walk back stays in one sector.
spec fn Checkpoint.is_near(self, end: Int, history: [[u8]], head: Int, capacity: Int) -> Bool {
  require @pushed <= history.size

  @pushed == 0 or age(history, @pushed - 1) + distance_to(end, head, capacity) > capacity
}

proof fn step_back(history: [[u8]], number: Int) {
  require 0 < number <= history.size
  claim age(history, number - 1)
    == age(history, number) + record_overhead + history[number - 1].size
}

proof fn frame_is_intact(bytes: [u8], head: Int, history: [[u8]], number: Int, at: Int) {
  require 0 <= head < bytes.size, has_frames(unrolled(bytes, head), history)
  require number < history.size, is_start_of(at, number, history, head, bytes.size)
  claim appears_at(unrolled(bytes, at), frame_of(history, number), 0)
}
