part of thickness

spec fn none_shut_off(cell: Cell, metal: Mask, wall: Wall) -> Bool {
  every down in -wall..wall + 1 {
    every right in -wall..wall + 1 { not is_shut_off(cell, right, down, metal) }
  }
}

spec fn is_same(remaining: Section, metal: Mask) -> Bool {
  every cell: Cell { remaining.has(cell) == metal.has(cell) }
}

proof fn steps_decide(cell: Cell, metal: Mask, remaining: Section, wall: Wall) {
  require is_same(remaining, metal) and not metal.has(cell)
  claim none_shut_off(cell, metal, wall) == is_joined_all_round(Place.of(cell), remaining, wall)

  if none_shut_off(cell, metal, wall) {
    prove every other: Place {
      if other.is_empty_in(remaining) and is_near(Place.of(cell), other, wall) {
        are_joined(Place.of(cell), other, remaining)
      }
    } by {
      prove every part: List<Place> {
        if is_sealed(part, Place.of(cell), other, remaining) {
          part.has(Place.of(cell)) == part.has(other)
        }
      } by {
        steps_lead_back(
          cell,
          other.column - cell.column,
          other.row - cell.row,
          other,
          part,
          metal,
          remaining,
          wall,
        )
      }
    }
  } else {
    prove every down in -wall..wall + 1 {
      every right in -wall..wall + 1 {
        if is_shut_off(cell, right, down, metal) {
          not is_joined_all_round(Place.of(cell), remaining, wall)
        }
      }
    } by {
      stands_alone(cell, right, down, metal, remaining, wall)
    }
  }
}

proof fn steps_lead_back(
  cell: Cell,
  right: Int,
  down: Int,
  far: Place,
  part: [Place],
  metal: Mask,
  remaining: Section,
  wall: Wall,
) {
  require is_same(remaining, metal) and none_shut_off(cell, metal, wall)
  require is_near(Place.of(cell), far, wall) and is_sealed(part, Place.of(cell), far, remaining)
  require is_open(offset(cell, right, down), Place.of(cell), far, remaining)
  claim part.has(Place.of(cell)) == part.has(offset(cell, right, down))
  decreases right.abs() + down.abs()

  if right != 0 and not is_metal(cell, closer(right), down, metal) {
    steps_lead_back(cell, closer(right), down, far, part, metal, remaining, wall)
  } else if down != 0 {
    steps_lead_back(cell, right, closer(down), far, part, metal, remaining, wall)
  }
}

// A place that's shut off is a sealed part by itself.
proof fn stands_alone(
  cell: Cell,
  right: Int,
  down: Int,
  metal: Mask,
  remaining: Section,
  wall: Wall,
) {
  require is_same(remaining, metal) and right.abs() <= wall and down.abs() <= wall
  require is_shut_off(cell, right, down, metal)
  claim not is_joined_all_round(Place.of(cell), remaining, wall)

  spec other = offset(cell, right, down)
  prove is_sealed([other], Place.of(cell), other, remaining)
}

// Old paths stay open, and a place that's newly empty was checked from its own side.
proof fn stays_joined_all_round(
  place: Place,
  before: Section,
  bite: [Cell],
  after: Section,
  wall: Wall,
) {
  require every cell: Cell { after.has(cell) == (before.has(cell) and not bite.has(cell)) }
  require place.is_empty_in(before) and is_joined_all_round(place, before, wall)
  require keeps_wall(bite, after, wall)
  claim is_joined_all_round(place, after, wall)

  prove every other: Place {
    if other.is_empty_in(after) and is_near(place, other, wall) { are_joined(place, other, after) }
  }
}
