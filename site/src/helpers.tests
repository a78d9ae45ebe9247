// Short ways to write the values that the rules' tests use.
import ./customers { Customer, Installation, Status }
import ./fixes { Fix, Module, Severity }
import ./labels { Labels }
import ./records { Vendor }
import ./releases { Day, Line, Release, Upgrade, Version }

pub fn version(text: Str) -> Version { Version.parse(text) else panic("that's not a version") }

pub fn line(text: Str) -> Line { Line.parse(text) else panic("that's not a line") }

pub fn release(text: Str, published: Day) -> Release {
  Release { version: version(text), published }
}

pub fn upgrade(from: Str, to: Str) -> Upgrade { Upgrade { from: version(from), to: version(to) } }

pub fn fix(
  id: Int,
  faulty: Str,
  repaired: Str,
  severity: Severity = :high,
  module: Module = "Tax",
) -> Fix {
  Fix {
    id,
    written_id: "{id}",
    title: "A bug",
    severity,
    module,
    faulty_lines: faulty.words().list().map(line).sorted(),
    repairs: repaired.words().list().map(version).sorted(),
  }
}

pub fn status(since: Day, running: Str, planned: Str = "") -> Status {
  Status { since, running: version(running), planned: Version.parse(planned) }
}

pub fn installation(modules: List<Module>, history: List<Status> = []) -> Installation {
  Installation { site: "Production", modules, history }
}

// The rules go by numbers alone, so these records have no spellings.
pub fn vendor_of(
  releases: List<Release>,
  fixes: List<Fix>,
  customers: List<Customer> = [],
) -> Vendor {
  Vendor { releases, fixes, customers, labels: Labels(Map()) }
}
