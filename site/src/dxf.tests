import ./exact_units { millimeter, nanometer }
import ./helpers { bar, drawn }

test "the file for one cell, in full" {
  expect dxf_of(bar(1, 1), 2 * millimeter, :metric).lines().join("|")
    == [
      "999|Lengths are in mm, at full size.",
      "0|SECTION|2|HEADER|9|$ACADVER|1|AC1009|9|$INSUNITS|70|4|9|$MEASUREMENT|70|1|0|ENDSEC",
      "0|SECTION|2|ENTITIES",
      "0|POLYLINE|8|0|66|1|10|0.0|20|0.0|30|0.0|70|1",
      "0|VERTEX|8|0|10|0.000000|20|0.000000|30|0.0",
      "0|VERTEX|8|0|10|2.000000|20|0.000000|30|0.0",
      "0|VERTEX|8|0|10|2.000000|20|2.000000|30|0.0",
      "0|VERTEX|8|0|10|0.000000|20|2.000000|30|0.0",
      "0|SEQEND|8|0",
      "0|ENDSEC|0|EOF",
    ].join("|")
}

test "lengths are good to six places, from the smallest cell to the largest" {
  expect dxf_of(bar(1, 3), millimeter / 100, :inch).contains("\n10\n0.000394\n20\n0.001181\n")
  expect dxf_of(bar(32, 31), 49_999_999 * nanometer, :metric)
    .contains("\n10\n1599.999968\n20\n1549.999969\n")
  expect dxf_of(bar(32, 31), 50 * millimeter, :inch).contains("\n10\n62.992126\n20\n61.023622\n")
}

test "the file is the same wherever the shape is, even at the grid's edges" {
  section = drawn(["..##.", "###.#", "#.###", "###.."])
  moved = section.moved(each(0, 9, 27), each(0, 9, 28)) else panic("it fits")
  expect dxf_of(moved, 2 * millimeter, :metric) == dxf_of(section, 2 * millimeter, :metric)
}
