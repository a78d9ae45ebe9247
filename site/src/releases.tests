import ./helpers { line, release, upgrade, version }

test "a version is read by its numbers, with or without leading zeros" (written: Version) {
  (line, zeros) = (written.line, each("", "0", "00000"))
  expect Version.parse("{zeros}{line.major}.{zeros}{line.minor}.{zeros}{written.patch}") == written
}

test "text that isn't three numbers from 0 to 65535 isn't a version" {
  expect Version.parse(each("", "8", "8.1", "8.1.", "8.1.x", "8.1.-2", "8.1.2.3", "8.1.70000"))
    is none
}

test "versions are ordered by their numbers, and not as text" {
  expect version("7.4.9") < version("7.4.10")
  expect version("7.9.30") < version("7.10.0")
  expect version("9.9.9") < version("10.0.0")
}

test "an upgrade goes to a higher version, even one that was published first" {
  releases = [release("2.0.0", 10), release("1.0.5", 20), release("2.0.1", 30)]
  expect possible_upgrades(releases, 19).is_empty()
  expect possible_upgrades(releases, 20) == [upgrade("1.0.5", "2.0.0")]
  expect possible_upgrades(releases, 30).size == 3
}

test "each line is listed once, oldest first" {
  releases = [release("2.0.0", 10), release("1.0.5", 20), release("2.0.1", 30)]
  expect lines_of(releases) == [line("1.0"), line("2.0")]
}
