test "the outline that keeps knobs off a bar runs just outside its face and its edge" {
  expect face(132.0) == Rect { x: -66.0, y: -26.0, width: 132.0, height: 52.0, rx: 11.0 }
  expect edge(132.0) == Rect { x: -66.0, y: -20.0, width: 132.0, height: 52.0, rx: 11.0 }
  expect outline(132.0).path()
    == "M -55 -27 h 110 a 12 12 0 0 1 12 12 v 36 a 12 12 0 0 1 -12 12"
      + " h -110 a 12 12 0 0 1 -12 -12 v -36 a 12 12 0 0 1 12 -12 Z"
}
