test "scans count pages, two to a leaf" {
  expect [recto(1), verso(1), recto(2), verso(6)].map(page => page.scan()) == [1, 2, 3, 12]
  expect page_in_scan(11) == recto(6)
}

test "an Arabic book has its rectos on the left, and a Coptic one on the right" {
  expect verso(3).opening(:right_to_left) == Opening { left: recto(4), right: verso(3) }
  expect recto(4).opening(:left_to_right) == Opening { left: verso(3), right: recto(4) }
}
