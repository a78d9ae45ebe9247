import ./helpers { line, release, upgrade }

test "a release keeps its own spelling, and a line has its lowest release's, whichever came first" {
  labels = Labels.of([release("22.4.10", 0), release("22.04.09", 5), release("024.4.0", 0)])
  expect labels.upgrade(upgrade("22.4.9", "22.04.10")) == "22.04.09 → 22.4.10"
  expect (labels.line(line("22.4")), labels.line(line("24.04"))) == ("22.04", "024.4")
}
