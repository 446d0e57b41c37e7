test "reading in the middle of a gap leaves the messages on both sides unread" {
  var unread = Unread()
  expect unread.remove(0, 10) == 10 and unread.remove(50, 60) == 10
  expect unread.remove(20, 30) == 10 and unread.remove(25, 35) == 5
  expect unread.gaps == [Gap { from: 10, to: 20 }, Gap { from: 35, to: 50 }]
  expect unread.count(15, 70) == 5 + 15 + 10
  expect unread.remove(0, 65) == 30 and unread.gaps.is_empty()
}

type Number = Int where 0 <= it <= 40

test "the counts match a list with a mark for each message" (ranges: List<(Number, Number)>) {
  var unread = Unread(), marks = List.filled(40, true)
  for (from, to) in ranges {
    expect unread.remove(from, to) == marks[from..max(from, to)].count(is_unread => is_unread)
    for number in from..to { marks[number] = false }
    expect List.filled_by(40, number => unread.count(number, number + 1) == 1) == marks
  }
}
