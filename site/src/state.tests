import test_tabs { BrowserTab, css, open_tab, wait }
import ./targets { choice }

with test_tabs

type Step = play | filter | open_or_close | back | forward

fn take_step(tab: BrowserTab, step: Step) {
  has_sheet = tab.count(css("dialog")) > 0
  match step {
    :back => tab.back()
    :forward => tab.forward()
    :open_or_close => tab.click(if has_sheet { "Close" } else { "Dunmore Timber" })
    :play => if not has_sheet { tab.click(css(".play")) }
    :filter => if not has_sheet { tab.click(choice("Critical")) }
  }
}

// Each run starts playing with two steps behind it in the history, and a sheet ahead of it.
test "the page stays put after Back or Forward, and while a customer's advice is open" {
  set_time_limit(120s)

  // After a first step, only Back leaves Forward anywhere to go.
  first = each(Step.all)
  steps = [first, if first is :back { Step.forward } else { each(Step.back, Step.open_or_close) }]
  tab = open_tab("/")
  tab.click(choice("Ledger"))
  tab.click(choice("Payroll"))
  tab.click("Dunmore Timber")
  tab.click("Close")
  tab.click("Play")

  for step in steps {
    before = tab.address()
    take_step(tab, step)
    reached = tab.address()
    wait(100ms)
    has_moved_in_history = step is :back | :forward and reached != before
    if has_moved_in_history or tab.count(css("dialog")) > 0 { expect tab.address() == reached }
  }
}
