fn frame(rows: (Int, Int), columns: (Int, Int), dividers: [Int] = []) -> Frame {
  Frame {
    kind: :alternative,
    top: rows.0,
    bottom: rows.1,
    left: columns.0,
    right: columns.1,
    dividers,
  }
}

fn clash_with(other: Frame) -> Reason? {
  find_clash([frame((0, 10), (10, 30), [5]), other])?.reason
}

test "a frame may follow another, or be inside one of its branches" {
  expect clash_with(frame((11, 12), each((10, 30), (0, 20), (40, 50)))) is none
  expect clash_with(frame(each((1, 4), (6, 9)), (11, 29))) is none
}

test "a frame can't cross or share any edge of another" {
  expect clash_with(frame(each((0, 4), (6, 10), (6, 12), (10, 12)), (11, 29))) == :overlap
  expect clash_with(frame((1, 4), each((5, 20), (10, 20), (20, 30), (30, 40), (0, 40)))) == :overlap
}

test "a frame can't be beside another, or in two of its branches" {
  expect clash_with(frame((1, 4), each((0, 9), (31, 40)))) == :side_by_side
  expect clash_with(frame(each((1, 5), (4, 6), (5, 9)), (11, 29))) == :across_divider
}

test "frames that clash needn't be neighbors" {
  expect find_clash([frame((0, 9), (0, 9)), frame((1, 2), (1, 8)), frame((3, 12), (1, 8))])
    == Clash { first: 0, second: 2, reason: :overlap }
}
