fn owners(ids: [Int]) -> List<ReaderId?> { ids.map(id => some(id)) }

fn moves(before: [ReaderId?], after: [ReaderId?]) -> Int {
  List.filled_by(before.size, index => index).count(index => before[index] != after[index])
}

expect assign([none, none, none, none], [1, 2, 3]) == owners([1, 2, 3, 1])
expect assign(owners([1, 2]), []) == [none, none]

test "a fourth reader takes one partition, where dealing afresh would move three" {
  before = owners([1, 2, 3, 1, 2, 3])
  expect moves(before, assign(before, [1, 2, 3, 4])) == 1
  expect moves_if_dealt(before, [1, 2, 3, 4]) == 3
}

test "when a reader goes, only its partitions move" {
  expect assign(owners([1, 2, 3, 1, 2, 3]), [1, 3]) == owners([1, 1, 3, 1, 3, 3])
}

test "a reader beyond the number of partitions gets none" {
  expect assign(owners([2, 1]), [1, 2, 3]) == owners([2, 1])
}

type Id = Int where 1 <= it <= 5
type GroupSize = Int where 1 <= it <= 4

test "no even assignment takes fewer moves" (ids: [Id; 6], group_size: GroupSize) {
  before = owners(ids[..each(3, 5, 6)].map(id => Int(id)))
  readers = List.filled_by(group_size, index => Int(index) + 1)
  var fewest: Int = before.size
  for code in 0..readers.size.pow(before.size) {
    candidate =
      owners(List.filled_by(before.size, at => code / readers.size.pow(at) % readers.size + 1))
    counts = readers.map(reader => candidate.count(owner => owner == reader)).sorted()
    if counts[counts.size - 1] - counts[0] <= 1 { fewest = min(fewest, moves(before, candidate)) }
  }

  expect moves(before, assign(before, readers)) == fewest
}

test "at the page's limits, three readers that become ten each keep one of the eight partitions" {
  before = owners([1, 2, 3, 1, 2, 3, 1, 2])
  expect moves(before, assign(before, List.filled_by(10, index => Int(index) + 1))) == 5
}
