// A series of weighings: readings, with a blank between every two.
import ./conversion { Loss, Milligrams, Reading }

pub type ReadingCount = Int where 4 <= it <= 100

// A weighing's place in the series, counting from 0. Blank 0 comes after reading 0.
pub type Slot = reading(Size) | blank(Size)

// The mass is a reading, or a blank's loss.
pub data Weighing { slot: Slot, mass: Milligrams } where mass >= 0

// A slot is empty until it's weighed, and again once it's withdrawn. A withdrawn mass isn't kept,
// so no result can use it.
pub type Series {
  pub readonly readings: List<Reading?>,
  pub readonly blanks: List<Loss?>,
  pub readonly withdrawals: Size = 0,
  // The positions of the readings and of the blanks that stand, in the order they were entered.
  pub readonly reading_order: List<Size> = [],
  pub readonly blank_order: List<Size> = [],
  // For each copy, the weighings that its mass came through, from the typed one to its own source.
  pub readonly sources: Map<Slot, List<Slot>> = Map(),
} where 4 <= readings.size <= 100, blanks.size == readings.size - 1
  claim every at in @reading_order { at < @readings.size and @readings[at] is not none }
  claim every at in @blank_order { at < @blanks.size and @blanks[at] is not none }
  claim every at in 0..@readings.size { @readings[at] is none or @reading_order.has(at) }
  claim every at in 0..@blanks.size { @blanks[at] is none or @blank_order.has(at) }

  // No copy outlives a weighing that its mass came from.
  claim every slot, _ in @sources { @is_weighed(slot) }
  claim every slot: Slot, source: Slot {
    if @is_copy_of(slot, source) { @mass(source) == @mass(slot) }
  }

  // A copy of a copy is a copy of the first weighing too.
  claim every third: Slot, second: Slot, first: Slot {
    if @is_copy_of(third, second) and @is_copy_of(second, first) { @is_copy_of(third, first) }
  }

// The weighings of a complete series. Only `Series.close` makes one.
pub type Closed {
  pub readonly readings: List<Reading>,
  pub readonly blanks: List<Loss>,
  pub readonly withdrawals: Size,
} where 4 <= readings.size <= 100, blanks.size == readings.size - 1

pub fn Series.new(required: ReadingCount) -> Series {
  claim result.readings.size == required and result.withdrawals == 0
  claim every reading in result.readings { reading is none }
  claim every blank in result.blanks { blank is none }

  Series { readings: List.filled(required, none), blanks: List.filled(required - 1, none) }
}

pub spec fn Series.is_complete(self) -> Bool {
  (every reading in @readings { reading is not none })
    and (every blank in @blanks { blank is not none })
}

// Returns a slot's reading or loss, or none if it's empty or isn't in this series.
pub fn Series.mass(self, slot: Slot) -> Milligrams? {
  match slot {
    :reading(at) => if at < @readings.size { @readings[at] } else { none }
    :blank(at) => if at < @blanks.size { @blanks[at] } else { none }
  }
}

pub spec fn Closed.mass(self, slot: Slot) -> Milligrams? {
  match slot {
    :reading(at) => if at < @readings.size { @readings[at] } else { none }
    :blank(at) => if at < @blanks.size { @blanks[at] } else { none }
  }
}

// Returns the first empty slot, which is the one to weigh next.
pub fn Series.next_slot(self) -> Slot? {
  claim (result is none) == @is_complete()
  claim if result is some(:reading(at)) { at < @readings.size and @readings[at] is none }
  claim if result is some(:blank(at)) { at < @blanks.size and @blanks[at] is none }

  for at, reading in @readings {
    if reading is none { return :reading(at) }
    if at < @blanks.size and @blanks[at] is none { return :blank(at) }
  }

  none
}

pub fn Series.record_reading(edit self, at: Size, mass: Reading) {
  require at < @readings.size, @readings[at] is none

  claim @readings.size == old @readings.size and @blanks == old @blanks
  claim every i in 0..@readings.size {
    if i == at { @readings[i] == mass } else { @readings[i] == (old @readings)[i] }
  }

  claim @reading_order == old @reading_order + [at] and @blank_order == old @blank_order
  claim @last_reading() == mass and identical(@sources, old @sources)

  @readings[at] = mass
  @reading_order.push(at)
}

pub fn Series.record_blank(edit self, at: Size, loss: Loss) {
  require at < @blanks.size, @blanks[at] is none

  claim @blanks.size == old @blanks.size and @readings == old @readings
  claim every i in 0..@blanks.size {
    if i == at { @blanks[i] == loss } else { @blanks[i] == (old @blanks)[i] }
  }

  claim @blank_order == old @blank_order + [at] and @reading_order == old @reading_order
  claim @last_blank() == loss and identical(@sources, old @sources)

  @blanks[at] = loss
  @blank_order.push(at)
}

// Returns the reading that was entered last, of those that haven't been withdrawn.
pub fn Series.last_reading(self) -> Reading? {
  claim (result is none) == every reading in @readings { reading is none }
  claim if @reading_order.last() is some(at) { result == @readings[at] }

  @readings[try @reading_order.last()]
}

pub fn Series.last_blank(self) -> Loss? {
  claim (result is none) == every blank in @blanks { blank is none }
  claim if @blank_order.last() is some(at) { result == @blanks[at] }

  @blanks[try @blank_order.last()]
}

// Returns the weighing of this slot's kind that was entered last, of those that stand.
pub fn Series.last_like(self, slot: Slot) -> Slot? {
  match slot {
    :reading(_) => :reading(try @reading_order.last())
    :blank(_) => :blank(try @blank_order.last())
  }
}

// Fills a slot with a copy of the last weighing of its kind, and returns its mass. Returns none if
// there's nothing to copy.
pub fn Series.repeat(edit self, slot: Slot) -> Milligrams? {
  require @next_slot() == slot

  // It's a copy of that weighing and of that one's sources, and of nothing else.
  claim every other: Slot {
    @is_copy_of(slot, other)
      == ((old self).last_like(slot) is some(source)
        and (other == source or (old self).is_copy_of(source, other)))
  }

  claim every other: Slot {
    other == slot or @sources.get(other) == (old @sources).get(other)
  }

  source = try @last_like(slot)
  mass = @mass(source) else panic("the last weighing stands")
  match slot {
    :reading(at) => @record_reading(at, mass)
    :blank(at) => @record_blank(at, mass)
  }

  @sources[slot] = (@sources.get(source) else []) + [source]
  mass
}

// Whether a weighing was copied from `source`, either directly or by way of other copies.
pub fn Series.is_copy_of(self, slot: Slot, source: Slot) -> Bool {
  @sources.get(slot) is some(sources) and sources.has(source)
}

pub fn Series.is_weighed(self, slot: Slot) -> Bool {
  match slot {
    :reading(at) => at < @readings.size and @readings[at] is not none
    :blank(at) => at < @blanks.size and @blanks[at] is not none
  }
}

// Returns the weighings that stand, in the order of their slots.
pub fn Series.weighings(self) -> List<Weighing> {
  claim every weighing in result { @mass(weighing.slot) == weighing.mass }
  claim every slot: Slot {
    if @is_weighed(slot) { result.any(weighing => weighing.slot == slot) }
  }

  var found = List<Weighing>()
  for at, reading in @readings {
    invariant every i in 0..at {
      @readings[i] is none or found.any(weighing => weighing.slot == :reading(i))
    }

    invariant every i in 0..min(at, @blanks.size) {
      @blanks[i] is none or found.any(weighing => weighing.slot == :blank(i))
    }

    if reading is some(mass) { found.push(Weighing { slot: :reading(at), mass }) }
    if at < @blanks.size and @blanks[at] is some(mass) {
      found.push(Weighing { slot: :blank(at), mass })
    }
  }

  found
}

// Returns a weighing and all of its copies, in the order of their slots.
pub fn Series.with_copies(self, chosen: Slot) -> List<Weighing> {
  @weighings().filter(each => each.slot == chosen or @is_copy_of(each.slot, chosen))
}

// Withdraws a weighing and all of its copies, and returns them.
pub fn Series.withdraw(edit self, chosen: Slot) -> List<Weighing> {
  require @is_weighed(chosen)

  claim result == (old self).with_copies(chosen)

  // Their slots are emptied, and no other changes.
  claim @readings.size == old @readings.size and @withdrawals == old @withdrawals + result.size
  claim every slot: Slot {
    if slot == chosen or (old self).is_copy_of(slot, chosen) {
      @mass(slot) is none and result.any(gone => gone.slot == slot)
    } else {
      @mass(slot) == (old self).mass(slot) and @sources.get(slot) == (old @sources).get(slot)
    }
  }

  claim every gone in result {
    (old self).mass(gone.slot) == gone.mass and @mass(gone.slot) is none
  }

  // The others keep the order that they were entered in.
  claim @reading_order == (old @reading_order).filter(at => @readings[at] is not none)
  claim @blank_order == (old @blank_order).filter(at => @blanks[at] is not none)

  going = @with_copies(chosen)
  for index, weighing in going {
    invariant @readings.size == old @readings.size and @withdrawals == old @withdrawals + index
    invariant every i in 0..@readings.size {
      @readings[i]
        == if going[..index].any(gone => gone.slot == :reading(i)) {
          none
        } else {
          (old @readings)[i]
        }
    }

    invariant every i in 0..@blanks.size {
      @blanks[i]
        == if going[..index].any(gone => gone.slot == :blank(i)) { none } else { (old @blanks)[i] }
    }

    match weighing.slot {
      :reading(at) => @readings[at] = none
      :blank(at) => @blanks[at] = none
    }

    @withdrawals += 1
  }

  @reading_order.retain(at => @readings[at] is not none)
  @blank_order.retain(at => @blanks[at] is not none)
  @sources.retain((slot, sources) => slot != chosen and not sources.has(chosen))
  going
}

// Returns none while any slot is empty.
pub fn Series.close(self) -> Closed? {
  claim (result is not none) == @is_complete()
  claim if result is some(closed) {
    closed.readings.size == @readings.size
      and closed.withdrawals == @withdrawals
      and (every i in 0..@readings.size { @readings[i] == closed.readings[i] })
      and (every i in 0..@blanks.size { @blanks[i] == closed.blanks[i] })
  }

  if @next_slot() is not none { return none }

  Closed {
    readings: @readings.map(reading => reading else panic("no slot is empty")),
    blanks: @blanks.map(blank => blank else panic("no slot is empty")),
    withdrawals: @withdrawals,
  }
}

// Whatever was mistyped, withdrawing it leaves the weighings as if it had never been entered.
pub fn withdrawal_leaves_no_trace(before: Series, at: Size, mistyped: Reading) -> Bool {
  require at < before.readings.size, before.readings[at] is none

  claim result

  var after = copy before
  after.record_reading(at, mistyped)
  _ = after.withdraw(:reading(at))
  prove every i in 0..after.readings.size { after.mass(:reading(i)) == before.mass(:reading(i)) }
  prove every i in 0..after.blanks.size { after.mass(:blank(i)) == before.mass(:blank(i)) }
  after.readings == before.readings and after.blanks == before.blanks
}
