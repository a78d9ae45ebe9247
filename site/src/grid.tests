test "each color covers the counts that the legend gives it" {
  counts: List<Size> = [0, 1, 2, 3, 4, 6, 7, 11, 12, 500]
  expect counts.map(it => heat_of(it).label).join(" ") == "0 1 2–3 2–3 4–6 4–6 7–11 7–11 12+ 12+"
}
