// Fills the largest ring with the largest record, across the ring's end. It needs 8 GiB of memory,
// so it's kept out of test/.
import flightrec { Counts, Recorder }

fn main() {
  var recorder = Recorder.new(1 << 32, percent_after: 100)
  noise = List.filled_by(recorder.max_record_size() + 1, i => u8(i % 251))
  largest = noise[1..]

  _ = recorder.append("moves the next record off the start of the ring")
  _ = recorder.trigger()
  if recorder.append(noise) != :too_large { panic("one byte too many wasn't refused") }
  if recorder.append(largest) != :stored { panic("the largest record was refused") }
  if recorder.phase != :frozen { panic("the share is spent, but the ring isn't frozen") }

  record = recorder.records().first() else panic("the record is gone")
  (front, back) = record.parts()
  if front != largest[..front.size] or back != largest[front.size..] { panic("the record changed") }

  expected = Counts { offered: 3, held: 1, overwritten: 1, refused: 1 }
  if recorder.counts() != expected { panic("{recorder.counts()} should be {expected}") }
  Console.print("Read back {front.size.with_commas()} + {back.size} bytes.")
}
