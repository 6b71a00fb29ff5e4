// A series of weighings: readings, with a blank between every two.
import ./conversion { Loss, Milligrams, Reading }

pub type ReadingCount = Int where 4 <= it <= 100

// A weighing's place in the series, counting from 0. Blank 0 comes after reading 0.
pub type Slot = reading(Size) | blank(Size)

// A reading, or a blank's loss.
pub type Mass = Milligrams where 0 <= it <= 100_000

pub data Weighing { slot: Slot, mass: Mass }

// Counts the slots that come before this one.
fn Slot.position(self) -> Int {
  match self {
    :reading(at) => 2 * at
    :blank(at) => 2 * at + 1
  }
}

fn slot_at(position: Size) -> Slot {
  claim result.position() == position

  if position % 2 == 0 { :reading(position / 2) } else { :blank(position / 2) }
}

// A slot is empty until it's weighed, and again once it's withdrawn. A withdrawn mass isn't kept,
// so no result can use it.
pub type Series {
  pub readonly required: ReadingCount,
  masses: List<Mass?>,  // by each slot's position
  pub readonly withdrawals: Size = 0,
  // The weighings that stand, in the order that they were entered.
  entered: List<Slot> = [],
  // For each copy, the weighings that its mass came through, from the typed one to its own source.
  pub readonly sources: Map<Slot, List<Slot>> = Map(),
} where masses.size == 2 * required - 1
  claim every slot in @entered { @is_weighed(slot) }
  claim every slot: Slot {
    if @is_weighed(slot) { @entered.has(slot) }
  }

  // No copy outlives a weighing that its mass came from.
  claim every slot, _ in @sources { @is_weighed(slot) }
  claim every slot: Slot, source: Slot {
    if @is_copy_of(slot, source) { @mass(source) == @mass(slot) }
  }

  // A copy of a copy is a copy of the first weighing too.
  claim every third: Slot, second: Slot, first: Slot {
    if @is_copy_of(third, second) and @is_copy_of(second, first) { @is_copy_of(third, first) }
  }

// The weighings of a complete series. Only `Series.close` makes one.
pub type Closed {
  pub readonly readings: List<Reading>,
  pub readonly blanks: List<Loss>,
  pub readonly withdrawals: Size,
} where 4 <= readings.size <= 100, blanks.size == readings.size - 1

pub fn Series.new(required: ReadingCount) -> Series {
  claim result.required == required and result.withdrawals == 0
  claim every slot: Slot { not result.is_weighed(slot) }

  Series { required, masses: List.filled(2 * required - 1, none) }
}

pub fn Series.has_slot(self, slot: Slot) -> Bool {
  claim result == match slot {
    :reading(at) => at < @required
    :blank(at) => at < @required - 1
  }

  slot.position() < @masses.size
}

// Returns none if the slot is empty or isn't in this series.
pub fn Series.mass(self, slot: Slot) -> Mass? {
  if slot.position() < @masses.size { @masses[slot.position()] } else { none }
}

pub fn Series.is_weighed(self, slot: Slot) -> Bool { @mass(slot) is not none }

pub fn Series.is_empty_slot(self, slot: Slot) -> Bool { @has_slot(slot) and not @is_weighed(slot) }

// Whether a weighing was copied from `source`, either directly or by way of other copies.
pub fn Series.is_copy_of(self, slot: Slot, source: Slot) -> Bool {
  @sources.get(slot) is some(sources) and sources.has(source)
}

// Returns the first empty slot, which is the one to weigh next.
pub fn Series.next_slot(self) -> Slot? {
  claim (result is none) == @is_complete()
  claim if result is some(slot) { @is_empty_slot(slot) }

  slot_at(try @masses.find_where(mass => mass is none))
}

pub fn Series.record(edit self, slot: Slot, mass: Mass) {
  require @is_empty_slot(slot)

  claim @required == old @required and identical(@sources, old @sources)
  claim every other: Slot {
    if other == slot { @mass(other) == mass } else { @mass(other) == (old self).mass(other) }
  }

  claim @entered == old @entered + [slot] and @expected_source(slot) == slot

  @masses[slot.position()] = mass
  @entered.push(slot)
}

// Returns the weighing of this slot's kind that was entered last, of those that stand.
fn Series.last_like(self, slot: Slot) -> Slot? {
  claim result == @expected_source(slot)

  @entered.last_where(other => (other is :reading(_)) == (slot is :reading(_)))
}

// Fills a slot with a copy of the last weighing of its kind, and returns its mass. Returns none if
// there's nothing to copy.
pub fn Series.repeat(edit self, slot: Slot) -> Mass? {
  require @next_slot() == slot

  // It's a copy of that weighing and of that one's sources, and of nothing else.
  claim every other: Slot {
    @is_copy_of(slot, other)
      == ((old self).expected_source(slot) is some(source)
        and (other == source or (old self).is_copy_of(source, other)))
  }

  claim every other: Slot {
    other == slot or @sources.get(other) == (old @sources).get(other)
  }

  source = try @last_like(slot)
  mass = @mass(source) else panic("the last weighing stands")
  @record(slot, mass)
  @sources[slot] = (@sources.get(source) else []) + [source]
  mass
}

// Returns the weighings that stand, in the order of their slots.
pub fn Series.weighings(self) -> List<Weighing> {
  claim every weighing in result { @mass(weighing.slot) == weighing.mass }
  claim every slot: Slot {
    if @is_weighed(slot) { result.any(weighing => weighing.slot == slot) }
  }

  var found = List<Weighing>()
  for position, place in @masses {
    if place is some(mass) { found.push(Weighing { slot: slot_at(position), mass }) }
  }

  found
}

// Returns a weighing and all of its copies, in the order of their slots.
pub fn Series.with_copies(self, chosen: Slot) -> List<Weighing> {
  @weighings().filter(each => each.slot == chosen or @is_copy_of(each.slot, chosen))
}

// Withdraws a weighing and all of its copies, and returns them.
pub fn Series.withdraw(edit self, chosen: Slot) -> List<Weighing> {
  require @is_weighed(chosen)

  claim result == (old self).with_copies(chosen)

  // Their slots are emptied, and no other changes.
  claim @required == old @required and @withdrawals == old @withdrawals + result.size
  claim every slot: Slot {
    if slot == chosen or (old self).is_copy_of(slot, chosen) {
      @mass(slot) is none and result.any(gone => gone.slot == slot)
    } else {
      @mass(slot) == (old self).mass(slot) and @sources.get(slot) == (old @sources).get(slot)
    }
  }

  claim every gone in result {
    (old self).mass(gone.slot) == gone.mass and @mass(gone.slot) is none
  }

  // The others keep the order that they were entered in.
  claim @entered == (old @entered).filter(slot => @is_weighed(slot))

  going = @with_copies(chosen)
  for index, weighing in going {
    invariant @masses.size == old @masses.size and @withdrawals == old @withdrawals + index
    invariant every i in 0..@masses.size {
      @masses[i]
        == if going[..index].any(gone => gone.slot.position() == i) {
          none
        } else {
          (old @masses)[i]
        }
    }

    @masses[weighing.slot.position()] = none
    @withdrawals += 1
  }

  @entered.retain(slot => @masses[slot.position()] is not none)
  @sources.retain((slot, sources) => slot != chosen and not sources.has(chosen))
  going
}

// Returns none while any slot is empty.
pub fn Series.close(self) -> Closed? {
  claim (result is not none) == @is_complete()
  claim if result is some(closed) {
    closed.readings.size == @required
      and closed.withdrawals == @withdrawals
      and every slot: Slot { closed.mass(slot) == @mass(slot) }
  }

  if @next_slot() is not none { return none }

  Closed {
    readings: List.filled_by(@required, at => @mass(:reading(at)) else panic("no slot is empty")),
    blanks: List.filled_by(@required - 1, at => @mass(:blank(at)) else panic("no slot is empty")),
    withdrawals: @withdrawals,
  }
}

// The rest of this file is only for proofs, and the program never runs it.

pub spec fn Series.is_complete(self) -> Bool {
  every mass in @masses { mass is not none }
}

pub spec fn Closed.mass(self, slot: Slot) -> Mass? {
  match slot {
    :reading(at) => if at < @readings.size { @readings[at] } else { none }
    :blank(at) => if at < @blanks.size { @blanks[at] } else { none }
  }
}

// The weighing that s should copy into a slot. This checks `last_like`, so neither may be written
// in terms of the other, or one slip would change both.
pub spec fn Series.expected_source(self, slot: Slot) -> Slot? {
  match slot {
    :reading(_) => @last_reading()
    :blank(_) => @last_blank()
  }
}

// The reading that was entered last, of those that haven't been withdrawn.
spec fn Series.last_reading(self) -> Slot? {
  claim (result is none) == every at: Size { not @is_weighed(:reading(at)) }
  claim if result is some(slot) { slot is :reading(_) and @is_weighed(slot) }

  @entered.last_where(slot => slot is :reading(_))
}

spec fn Series.last_blank(self) -> Slot? {
  claim (result is none) == every at: Size { not @is_weighed(:blank(at)) }
  claim if result is some(slot) { slot is :blank(_) and @is_weighed(slot) }

  @entered.last_where(slot => slot is :blank(_))
}

// Whatever was mistyped, withdrawing it leaves the weighings as if it had never been entered.
//
// The claims on `withdraw` don't need this, and they're what covers copies. They say that a
// weighing's copies go with it. This adds that no older weighing can count as a new one's copy.
pub fn withdrawal_leaves_no_trace(before: Series, slot: Slot, mistyped: Mass) -> ProofOnly<Bool> {
  require before.is_empty_slot(slot)

  claim result

  var after = copy before
  after.record(slot, mistyped)
  _ = after.withdraw(slot)
  proof_only(every other: Slot { after.mass(other) == before.mass(other) })
}
