import ./stream { Stream }

// Six partitions that are sent 40, 32, 44, 28, 40 and 36 a second. The readers have caught up, and
// have just saved. With three of them, reader 1 has P0 and P3, 2 has P1 and P4, and 3 has the rest.
pub fn settled(readers: Size) -> Stream {
  var stream = Stream(6)
  stream.add_readers(readers)
  stream.run(30)
  stream
}
