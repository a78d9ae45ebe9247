import ./helpers { fix, installation, status, upgrade }

test "an installation's status changes on the very day" {
  site = installation(["Tax"], [status(10, "1.0.1"), status(20, "1.0.2", "2.0.0")])
  expect site.status_on(9) is none
  expect site.status_on(19) == status(10, "1.0.1")
  expect site.status_on(20) == status(20, "1.0.2", "2.0.0")
}

test "an installation with no plan has no next upgrade" {
  expect status(10, "1.0.1").next_upgrade() is none
  expect status(10, "1.0.1", "2.0.0").next_upgrade() == upgrade("1.0.1", "2.0.0")
}

test "an installation loses nothing in a module that it doesn't use" {
  fixes = [fix(1, "1.0 2.0", "1.0.1", module: "Tax"), fix(2, "1.0 2.0", "1.0.1", module: "Payroll")]
  lost = installation(["Payroll", "Ledger"]).losses(fixes, upgrade("1.0.1", "2.0.0"))
  expect lost.map(it => it.id) == [2]
}
