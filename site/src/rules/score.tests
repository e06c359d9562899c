test "a gap counts as the tenth that it's shown as" {
  expect [0, 5, 9, 10, 14, 15, 404, 405].map(to_tenths) == [0, 0, 0, 1, 1, 2, 40, 41]
}

test "the crate has two stars from 4.1 mm and three from 6.6 mm, even past its par of 8.2" {
  expect par(:tea_crate) == 82 and stars(:tea_crate, none) == 0
  expect [0, 40, 41, 65, 66, 82, 90].map(best => stars(:tea_crate, best)) == [1, 1, 2, 2, 3, 3, 3]
  expect next_goal(:tea_crate, 40) == Goal { stars: 2, clearance: 41 }
  expect next_goal(:tea_crate, 41) == Goal { stars: 3, clearance: 66 }
  expect next_goal(:tea_crate, 66) is none
}

test "half of an odd par is rounded up, and exactly four fifths is enough" {
  expect par(:cheese) == 53 and next_goal(:cheese, 26) == Goal { stars: 2, clearance: 27 }
  expect par(:sofa) == 20 and stars(:sofa, 15) == 2 and stars(:sofa, 16) == 3
}
