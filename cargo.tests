fn sides(orientation: Orientation) -> (Int, Int, Int) {
  extent = Box { length: 5, width: 3, height: 2, weight: 1 }.extent(orientation)
  (extent.length, extent.width, extent.height)
}

test sides {
  :upright        => (5, 3, 2)
  :upright_turned => (3, 5, 2)
  :on_side        => (5, 2, 3)
  :on_side_turned => (2, 5, 3)
  :on_end         => (2, 3, 5)
  :on_end_turned  => (3, 2, 5)
}

test "a tall box fits a low container only if it may lie down" {
  lamp = Box { length: 2, width: 2, height: 9, weight: 1 }
  drawer = Container { length: 2, width: 9, height: 2 }
  expect not lamp.fits_inside(drawer)
  expect Box { ..lamp, orientations: any_side_up }.fits_inside(drawer)
}

test "the largest box's volume is exact" {
  box = Box { length: longest, width: longest, height: longest, weight: 0 }
  expect box.volume().text() == "1" + "0".repeat(27)
}
