test "a record of any size is copied as copy_from would, and its neighbors are left alone" {
  for size in 0..=600 {
    record = List.filled_by(size, i => u8(i % 251))
    var fast = List.filled(size + 80, u8(0xff)), plain = List.filled(size + 80, u8(0xff))
    copy_record(edit fast[40..40 + size], record)
    plain[40..40 + size].copy_from(record)
    expect fast == plain
  }
}
