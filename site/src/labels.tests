import ./helpers { line, upgrade, version }

test "a release keeps its own spelling, and a line has its lowest release's, whichever came first" {
  labels = Labels(Map.of(["22.4.10", "22.04.09", "024.4.0"], it => (version(it), Text(it))))
  expect labels.upgrade(upgrade("22.4.9", "22.04.10")) == "22.04.09 → 22.4.10"
  expect (labels.line(line("22.4")), labels.line(line("24.04"))) == ("22.04", "024.4")
}
