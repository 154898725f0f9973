import ./channel { Channel }
import ./route { Route }

const cards = Channel { name: "cards", color: 25, rate: :gigabits_400 }

// Traffic stays on the main route, whatever happens to it.
fn link_without_spare() -> Link {
  var link = Link.new(Route.new([80]), Route.new([90]), 5m)
  link.begin(:spare)
  link
}

fn Count.watch(edit self, link: Link, time: Duration) {
  @observe(link, false)
  @pass_time(link, time)
}

test "a channel is degraded just below its required margin, and lost just below 0" {
  (bend, cost) = each(
    (route.BendLoss(9.78), Cost { worst: 3 }),
    (route.BendLoss(9.79), Cost { degraded: 1us, worst: 2.99 }),
    (route.BendLoss(12.88), Cost { degraded: 1us, worst: 0 }),
    (route.BendLoss(12.89), Cost { lost: 1us, worst: -0.01 }),
  )
  var link = link_without_spare(), count = Count { side: :spare }
  link.add(cards)
  link.work_on(:main, :bend(1, bend))
  count.watch(link, 1us)
  expect count.costs.value["cards"] == cost
}

test "a name that's added again is judged by its new required margin" {
  var link = link_without_spare(), count = Count { side: :spare }
  link.add(cards)
  link.work_on(:main, :bend(1, 9.79))
  count.watch(link, 1s)
  link.drop("cards")
  count.watch(link, 2s)
  link.add(Channel { ..cards, required_margin: 2 })
  count.watch(link, 4s)
  expect count.costs.value["cards"] == Cost { degraded: 1s, worst: 2.99 }
}

test "only the first thousand names get a line, and those go on counting" {
  var link = link_without_spare(), count = Count { side: :spare }
  link.work_on(:main, :cut(1))
  names = List.filled_by(1001, i => channel.Name("c{i + 1}"))
  for name in names + names {
    link.add(Channel { ..cards, name })
    count.watch(link, 1s)
    link.drop(name)
    count.watch(link, 1m)
  }

  expect count.costs.value.keys() == names[..1000]
  expect count.costs.value.all((_, cost) => cost == Cost { lost: 2s, worst: none })
}
