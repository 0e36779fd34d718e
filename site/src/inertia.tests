import ./helpers { bar, drawn }

test "a rectangle has the handbook's bh³/12" {
  axes = Inertia.of(bar(3, 6)).axes()
  expect axes == Axes { strong: 54.0, weak: 13.5, tilt: 0.0 }
  expect axes.stiffness_toward(90.0).is_near(54.0, 1e-9)
  expect axes.stiffness_toward(180.0).is_near(13.5, 1e-9)
  expect axes.stiffness_toward(45.0).is_near(21.6, 1e-9)
  expect balance_point(bar(3, 6)) == Point { x: 1.5, y: 3.0 }
}

test "a flat bar's strong axis is upright, and a square has none" {
  expect Inertia.of(bar(6, 3)).axes().tilt == 90.0
  expect Inertia.of(bar(32, 32)).axes().tilt is none
}

// The textbook's 6 × 4 × 1 angle has Ixx = 30.75, Iyy = 10.75 and |Ixy| = 10.
test "an unequal angle has tilted axes" {
  angle = drawn(["#", "#", "#", "#", "#", "####"])
  expect balance_point(angle).x.is_near(7.0 / 6.0, 1e-9)
  expect balance_point(angle).y.is_near(23.0 / 6.0, 1e-9)
  expect Inertia.of(angle) == Inertia { count: 9, vertical: 3321, sideways: 1161, product: 1080 }

  axes = Inertia.of(angle).axes()
  expect axes.strong.is_near(34.892, 0.001) and axes.weak.is_near(6.608, 0.001)
  expect axes.tilt?.is_near(22.5, 1e-9) == true
  expect axes.stiffness_toward(90.0).is_near(30.75 - 100.0 / 10.75, 1e-9)
}

test "no direction is stiffer than the strong one, or softer than the weak" (
  first: Cell,
  others: List<Cell>,
  degrees: u8,
) {
  axes = Inertia.of(Section.of(others).plus([first])).axes()
  expect 0.0 < axes.weak * 0.999999 <= axes.stiffness_toward(F64(degrees)) <= axes.strong * 1.000001
}
