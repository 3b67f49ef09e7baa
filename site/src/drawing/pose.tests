import ../rules/quire

test "in every pose, the leaves stay in order and inside the picture's width" (bundle: Quire) {
  middle = bundle.sheets.size
  for pose in [
    Pose.shut,
    :fanned,
    :apart(0),
    :open(middle - 1, middle),
    :open(0, bundle.place_count()),
  ] {
    drawn = frame(bundle, :right_to_left, pose)
    for place in 0..bundle.place_count() {
      expect place == 0 or drawn.stances[place - 1].degrees <= drawn.stances[place].degrees
      expect 0.0 < drawn.along(place, page_art.width).x < width
    }
  }
}

test "the first leaf of a fan is on the side where reading starts" {
  arabic = frame(quire.regular(1, 4), :right_to_left, :fanned)
  coptic = frame(quire.regular(1, 4), :left_to_right, :fanned)
  expect arabic.along(0, 100.0).x > width / 2.0 and coptic.along(0, 100.0).x < width / 2.0
}

test "the two pages of an opening are drawn in front of the others" {
  expect frame(quire.regular(1, 3), :right_to_left, :open(1, 2)).back_to_front()
    == [0, 1, 5, 4, 3, 2]
}

test "the tags of a fan are far enough apart to be read" {
  sheets = each(1..=quire.max_sheets)
  drawn = frame(quire.regular(1, sheets), :right_to_left, :fanned)
  for place in 1..2 * sheets {
    (a, b) = (drawn.tag_point(place - 1), drawn.tag_point(place))
    expect (a.x - b.x).hypot(a.y - b.y) > 23.0
  }
}

test "a page is drawn from its left edge, so that its writing is never mirrored" {
  drawn = frame(quire.regular(1, 1), :right_to_left, :open(0, 1))

  // Both leaves stand at 75 degrees, whose sine is 0.966. The fold is at 280, 72.
  expect drawn.placement(0) == "matrix(0.966 0.109 0 1 280.0 72.0)"
  expect drawn.placement(1) == "matrix(0.966 -0.109 0 1 77.2 94.8)"
}
