import ./calendar { day_of }
import ./helpers { version }
import ./sample { tallyhouse, first_day, modules, opening_day }

test "choices read back from their address" (severity: Severity?, pick: u8, days: u8) {
  module = modules.get(Int(pick) % (modules.size + 1))
  filter = Filter { from: version("7.4.10"), to: version("8.0.5"), severity, module, fix_id: 2185 }
  chosen = Choices { day: first_day + days, filter }
  expect Choices.read(chosen.address(tallyhouse), tallyhouse) == chosen
}

test "the first screen has a bare address" {
  expect Choices { day: opening_day }.address(tallyhouse) == "/"
}

test "what isn't in the records is ignored" {
  address = "/?date=2026-02-30&from=1.2.3&to=x&severity=dire&module=&fix=1"
  expect Choices.read(address, tallyhouse) == Choices { day: opening_day }
}

test "a date outside the records moves to their nearest end" {
  expect Choices.read("/?date=9999-12-31", tallyhouse).day == day_of("2026-12-31")
  expect Choices.read("/?date=0001-01-01", tallyhouse).day == day_of("2026-04-01")
}

test "the sample's modules keep their addresses" {
  words = modules.map(module => {
    chosen = Choices { day: opening_day, filter: Filter { module } }
    "{chosen.address(tallyhouse)}"
  })

  expect words.join(" ").replace("/?module=", "")
    == "ledger billing payroll tax inventory reports sign_in"
}
