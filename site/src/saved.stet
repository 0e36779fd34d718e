// A drawing as the browser keeps it.
import json { Json }
import ./drawing { Drawing }
import ./grid { Cell }
import ./section { Section }

pub data SavedDrawing { metal: List<Cell>, kept: List<Cell> = [], uncut: List<Cell>? = none }
pub SavedDrawing is Json

pub fn SavedDrawing.of(drawing: Drawing) -> SavedDrawing {
  SavedDrawing { metal: drawing.metal.cells, kept: drawing.kept.cells, uncut: drawing.uncut?.cells }
}

// Saved text may have been edited, so its cells are painted afresh and not trusted.
pub fn SavedDrawing.restored(self) -> Drawing {
  bare = Drawing.of(Section.of(@metal), uncut: @uncut.map(cells => Section.of(cells)))
  bare.painted(@kept, :keep)
}

// The page reads every change back from what it saved, so saving mustn't alter a drawing.
pub proof fn restores_what_was_saved(drawing: Drawing) {
  spec restored = SavedDrawing.of(drawing).restored()
  claim restored.metal == drawing.metal and restored.uncut == drawing.uncut
  claim every cell: Cell { restored.kept.has(cell) == drawing.kept.has(cell) }
}
