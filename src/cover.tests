fn one_of(options: [Size]) -> Need { Need { count: 1, options } }

test "takes the choice that helps the most, and the lower one in a tie" {
  expect choose([one_of([0, 2]), one_of([1, 2])], 3) == [2]
  expect choose([one_of([2, 1])], 3) == [1]
  expect choose([], 3).is_empty()
}

test "drops a choice that later ones have made spare" {
  expect choose([one_of([0, 1]), one_of([0, 2]), one_of([1]), one_of([2])], 3) == [1, 2]
}

type Choice = Size where it < 6

fn meets(needs: [Need], chosen: [Size]) -> Bool {
  needs.all(need => need.options.count(choice => chosen.has(choice)) >= need.count)
}

test "meets every need, with nothing to spare" (drawn: [(u8, List<Choice>)]) {
  needs = drawn.map(((count, choices)) => {
    options = Set<Size>.of(choices.map(choice => Size(choice))).keys()
    Need { count: count % (options.size + 1), options }
  })

  chosen = choose(needs, 6)
  expect meets(needs, chosen)
  for spare in chosen {
    expect not meets(needs, chosen.filter(choice => choice != spare))
  }
}
