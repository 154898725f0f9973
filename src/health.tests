import ./route { Work }

// On one 80 km span, these have margins of about 23, 17 and 11 dB.
const three_rates: List<Channel> = [
  Channel { name: "slow", color: 23, rate: :gigabits_100 },
  Channel { name: "medium", color: 24, rate: :gigabits_200 },
  Channel { name: "fast", color: 25, rate: :gigabits_400 },
]

fn health_after(work: Work) -> Health {
  var route = Route.new([80])
  route.apply(work)
  assess(route, three_rates)
}

expect health_after(:bend(1, 5)) == Health {}
expect health_after(:bend(1, 11)) == Health { short: 1 }
expect health_after(:bend(1, 17)) == Health { lost: 1, short: 2 }
expect health_after(:bend(1, 40)) == Health { lost: 3, short: 3 }
expect health_after(:cut(1)) == Health { first_cut: 1, lost: 3, short: 3 }

test "routes rank by lost channels, then short ones, then having no fault" {
  ranked = [
    (1, Health {}),
    (2, Health { first_cut: 1 }),
    (3, Health { short: 1 }),
    (4, Health { short: 3 }),
    (5, Health { lost: 1, short: 1 }),
    (6, Health { lost: 3, short: 3 }),
    (6, Health { first_cut: 2, lost: 3, short: 3 }),
  ]
  for (rank, one) in ranked {
    for (other_rank, other) in ranked { expect one.is_better_than(other) == (rank < other_rank) }
  }
}
