// The one number that the ring and the log's format have to agree on.

// The bytes that come before each record: its link in the ring, or its size in a log. So records
// take up just as much of a log as of the ring. A save relies on that to know its size without
// walking them, and opening relies on it to compare a log's bytes with the capacity and the share.
pub const record_overhead = 4
