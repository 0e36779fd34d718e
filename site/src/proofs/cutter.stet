part of cutter

proof fn sweeps_what_it_reaches(left: Int, top: Int, cutter: Cutter, mirrors: [Mirror]) {
  require -grid_size <= left <= grid_size and -grid_size <= top <= grid_size

  spec square = Square { left, top, width: cutter }
  claim every cell: Cell {
    square.reaches(cell, mirrors)
      == (is_swept(cell.row, top, cutter, mirrors, false)
        and is_swept(cell.column, left, cutter, mirrors, true))
  }
}

proof fn takes_whole_squares(
  square: Square,
  bite: [Cell],
  section: Section,
  cutter: Cutter,
  mirrors: [Mirror],
) {
  require square.width == cutter and square.takes(bite, section, mirrors)
  claim is_whole(bite, section, cutter)
}

proof fn takes_images(square: Square, bite: [Cell], section: Section, mirrors: [Mirror]) {
  require square.takes(bite, section, mirrors)
  claim is_even(bite, section, mirrors)
}
