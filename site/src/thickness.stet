// A cut mustn't leave a web, fin, neck or bridge that's thinner than the wall. Thin metal that was
// painted may stay, so the rule only looks outward from the cells that are removed.
import ./grid { Cell, Mask }
import ./wall { Wall }

// Whether these cells, which aren't in `metal`, are clear of thin metal. It's enough that each
// empty place nearby has an empty neighbor that's a step closer, since those steps make a path.
pub fn leaves_wall(removed: [Cell], metal: Mask, wall: Wall) -> Bool {
  removed.all(cell => is_clear(cell, metal, wall))
}

fn is_clear(cell: Cell, metal: Mask, wall: Wall) -> Bool {
  for down in -wall..wall + 1 {
    for right in -wall..wall + 1 {
      if is_shut_off(cell, right, down, metal) { return false }
    }
  }

  true
}

// The place is empty, and every step from it toward `cell` runs into metal.
fn is_shut_off(cell: Cell, right: Int, down: Int, metal: Mask) -> Bool {
  (right != 0 or down != 0)
    and not is_metal(cell, right, down, metal)
    and (right == 0 or is_metal(cell, closer(right), down, metal))
    and (down == 0 or is_metal(cell, right, closer(down), metal))
}

fn closer(distance: Int) -> Int {
  if distance > 0 { distance - 1 } else { distance + 1 }
}

fn is_metal(cell: Cell, right: Int, down: Int, metal: Mask) -> Bool {
  cell.shifted(right, down) is some(other) and metal.has(other)
}
