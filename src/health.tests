import ./route { Work }

// On one 80 km span, these have margins of about 23, 17 and 11 dB.
const three_rates: List<Channel> = [
  Channel { name: "slow", color: 23, rate: :gigabits_100 },
  Channel { name: "medium", color: 24, rate: :gigabits_200 },
  Channel { name: "fast", color: 25, rate: :gigabits_400 },
]

fn health_after(work: Work) -> Health {
  var route = Route.new([80])
  route.apply(work)
  assess(route, three_rates)
}

expect health_after(:bend(1, 5)) == Health {}
expect health_after(:bend(1, 11)) == Health { short: 1 }
expect health_after(:bend(1, 17)) == Health { lost: 1, short: 2 }
expect health_after(:bend(1, 40)) == Health { lost: 3, short: 3 }
expect health_after(:cut(1)) == Health { first_cut: 1, lost: 3, short: 3 }

test "routes rank by lost channels, then short ones, then a cut" {
  best_first = [
    Health {},
    Health { first_cut: 1 },
    Health { short: 1 },
    Health { short: 3 },
    Health { lost: 1, short: 1 },
    Health { lost: 3, short: 3 },
    Health { first_cut: 2, lost: 3, short: 3 },
  ]
  for i, one in best_first {
    for j, other in best_first { expect one.is_better_than(other) == (i < j) }
  }
}
