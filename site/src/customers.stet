// Customers, what they have installed, and what they plan to install next.
import ./fixes { Fix, Module }
import ./releases { Day, Upgrade, Version }

// What an installation runs from a given day on, and where it means to go next.
pub data Status { since: Day, running: Version, planned: Version? }

pub fn Status.next_upgrade(self) -> Upgrade? { Upgrade { from: @running, to: try @planned } }

pub data Installation { key site: Text, modules: List<Module>, history: List<Status> }
  where is_in_order(history)

fn is_in_order(history: [Status]) -> Bool {
  claim result == every later in 0..history.size {
    every earlier in 0..later { history[earlier].since <= history[later].since }
  }

  for later, status in history {
    if history[..later].any(it => status.since < it.since) { return false }
  }

  true
}

// Returns none if it hadn't been installed yet.
pub fn Installation.status_on(self, day: Day) -> Status? {
  claim (result is none) == @history.all(it => it.since > day)
  claim if result is some(status) {
    any i in 0..@history.size {
      @history[i] == status
        and status.since <= day
        and every later in i + 1..@history.size { @history[later].since > day }
    }
  }

  // Nobody is judged by a release or a plan that they had already moved on from.
  claim if result is some(status) {
    every other in @history { other.since <= status.since or day < other.since }
  }

  @history.last_where(it => it.since <= day)
}

// An installation relies on the fixes that it has in the modules that it uses.
pub fn Installation.relied_on(self, fixes: [Fix], running: Version) -> List<Fix> {
  // Whatever an upgrade could lose is among the fixes that are relied on.
  claim every to: Version {
    every fix in @losses(fixes, Upgrade { from: running, to }) { result.has(fix) }
  }

  claim every fix in result {
    fixes.has(fix) and @modules.has(fix.module) and fix.has_repair(running)
  }

  fixes.filter(fix => @modules.has(fix.module) and fix.has_repair(running))
}

pub fn Installation.would_lose(self, fix: Fix, upgrade: Upgrade) -> Bool {
  // Comparing names is slow, so the module comes last.
  fix.is_lost_on(upgrade) and @modules.has(fix.module)
}

pub fn Installation.is_safe_on(self, fixes: [Fix], upgrade: Upgrade) -> Bool {
  not fixes.any(fix => @would_lose(fix, upgrade))
}

pub fn Installation.losses(self, fixes: [Fix], upgrade: Upgrade) -> List<Fix> {
  claim result == fixes.filter(fix => @modules.has(fix.module) and fix.is_lost_on(upgrade))

  fixes.filter(fix => @would_lose(fix, upgrade))
}

pub data Customer { key name: Text, installations: List<Installation> }

pub fn Customer.has_installed(self, day: Day) -> Bool {
  @installations.any(it => it.status_on(day) is not none)
}
