// Ants 0, 1 and 2 are a row of hull, and ant 3 is hull too but holds nobody.
fn small_raft() -> Colony {
  var colony = Colony()
  for ant in 0..4 { expect colony.become(ant, :hull) }
  colony.link(0, 1)
  colony.link(1, 2)
  colony
}

fn with_riders(hosts: [AntId]) -> Colony {
  var colony = small_raft()
  for k, host in hosts { expect colony.become(10 + k, :riding(host)) }
  colony
}

test "there are 1,200 ants and 72 young" {
  expect Colony().roles.size == 1200 and Colony().young.size == 72
}

test "the census counts each role" {
  var colony = with_riders([0, 0, 2])
  expect colony.become(20, :swimming)
  expect colony.census() == Census { hull: 4, riding: 3, swimming: 1, ashore: 1192 }
}

test "a back takes two riders, and only if it's part of the hull" {
  var colony = with_riders([0, 0])
  expect not colony.become(20, :riding(0))
  expect not colony.become(20, :riding(10))
  expect not colony.become(20, :riding(30))
  expect colony.become(10, :riding(1)) and colony.become(20, :riding(0))
}

test "an ant that leaves the hull hands its riders to its neighbors" {
  var colony = with_riders([1, 1, 0, 2])
  expect colony.leave_hull(1)
  expect colony.roles[1] == :swimming and colony.grips.of(0).is_empty()
  expect colony.roles[10..12] == [Role.riding(0), Role.riding(2)]
}

test "room elsewhere on the raft doesn't let an ant leave" {
  var colony = with_riders([1, 1, 0, 0, 2])
  expect not colony.leave_hull(1)
  expect not colony.become(1, :swimming)
  expect colony.roles[1] == :hull
}

test "an ant that holds nobody can leave only when its back is empty" {
  var colony = with_riders([3])
  expect not colony.leave_hull(3)
  expect colony.become(10, :swimming) and colony.leave_hull(3)
}

// Ant 5 rides on ant 1, and lays young 5 there.
fn with_young_on_deck() -> Colony {
  var colony = small_raft()
  expect colony.become(5, :riding(1)) and colony.put_down(5, :on_deck(1))
  colony
}

test "an ant stays in the hull until the young on its back has been lifted" {
  var colony = with_young_on_deck()
  expect colony.room(1) == 0 and not colony.leave_hull(1)
  expect colony.pick_up(5, 5) and colony.leave_hull(1)
  expect colony.young[5] == :carried(5) and colony.roles[5] == :riding(0)
}

test "young are only lifted by an adult that's there, and has free jaws" {
  var colony = with_young_on_deck()
  expect colony.become(5, :riding(0)) and not colony.pick_up(5, 5)
  expect not colony.pick_up(100, 5)
  expect colony.become(6, :riding(1)) and not colony.pick_up(6, 5)
  expect not colony.pick_up(5, 6)
}

test "a swimmer can't put its young down" {
  var colony = small_raft()
  expect colony.become(5, :swimming)
  expect not colony.put_down(5, :on_land(Spot { x: 0, y: 0 }))
  expect not colony.put_down(5, :on_deck(5)) and not colony.put_down(5, :on_deck(0))
}
