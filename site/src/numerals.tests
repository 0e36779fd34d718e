test "a figure has three significant digits, and all of its whole ones" {
  figures = [0.0, 0.012345, 0.8, 9.9996, 27.25001, 294_912.4].map(figure)
  expect figures == ["0", "0.0123", "0.800", "10.0", "27.3", "294,912"]
}

expect percent_change(200.0, 129.5) == "−35.3%"
expect percent_change(2.0, 50.0) == "+2,400%"
expect percent_change(1.0, 0.99999) == "0%"
