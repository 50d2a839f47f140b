test "two items stay apart even if each is like a third" {
  var grouping = Grouping(4)
  grouping.keep_apart(Pair { a: 0, b: 2 })
  grouping.join(Pair { a: 0, b: 1 })
  grouping.join(Pair { a: 1, b: 2 })
  grouping.join(Pair { a: 3, b: 2 })
  expect grouping.group_of == [0, 0, 3, 3]
}
