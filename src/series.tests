// Fills the next slot, and returns it.
fn Series.weigh(edit self, mass: Mass) -> Slot? {
  slot = try @next_slot()
  @record(slot, mass)
  slot
}

test "readings and blanks alternate, and the series closes only after the last" {
  var series = Series.new(4)
  order: List<Slot> = [
    :reading(0),
    :blank(0),
    :reading(1),
    :blank(1),
    :reading(2),
    :blank(2),
    :reading(3),
  ]
  for at, slot in order {
    expect series.close() is none
    expect series.weigh(Mass(at)) == slot
  }

  closed = series.close() else panic("the series is complete")
  expect closed.readings == [0, 2, 4, 6]
  expect closed.blanks == [1, 3, 5]
}

test "a withdrawn weighing has to be made again" {
  var series = Series.new(4)
  for _ in 0..7 { _ = series.weigh(1) }
  _ = series.withdraw(:reading(2))
  _ = series.withdraw(:blank(0))

  expect series.close() is none
  expect series.weigh(8) == :blank(0)
  expect series.close() is none
  expect series.weigh(9) == :reading(2)
  expect series.close() == Closed { readings: [1, 1, 9, 1], blanks: [8, 1, 1], withdrawals: 2 }
}

fn Series.last_mass(self, like: Slot) -> Mass? { @mass(try @last_like(like)) }

// Returns what s would take for a reading, and for a blank.
fn Series.last_masses(self) -> (Mass?, Mass?) { (@last_mass(:reading(0)), @last_mass(:blank(0))) }

test "the last reading and the last blank go by when they were entered" {
  var series = Series.new(4)
  expect series.last_masses() == (none, none)
  _ = series.weigh(1)
  expect series.last_masses() == (1, none)
  for mass in 2..=5 { _ = series.weigh(Mass(mass)) }
  expect series.last_masses() == (5, 4)

  _ = series.withdraw(:reading(0))
  _ = series.withdraw(:blank(0))
  expect series.last_masses() == (5, 4)
  _ = series.weigh(6)
  _ = series.weigh(7)
  expect series.last_masses() == (6, 7)
}

test "a withdrawn weighing gives way to the one that was entered before it" {
  var series = Series.new(4)
  for mass in 1..=5 { _ = series.weigh(Mass(mass)) }
  _ = series.withdraw(:reading(0))
  _ = series.weigh(6)

  _ = series.withdraw(:reading(2))
  _ = series.withdraw(:blank(1))
  expect series.last_masses() == (6, 2)
  _ = series.withdraw(:reading(0))
  _ = series.withdraw(:blank(0))
  expect series.last_masses() == (3, none)
  _ = series.withdraw(:reading(1))
  expect series.last_masses() == (none, none)
}
