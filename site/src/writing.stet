// Writes the CSV files that the page downloads: the three of records, which reading.stet reads, and
// the list of affected customers.
import csv
import ./calendar { date_of }
import ./customers { Customer, Installation }
import ./files { Kind }
import ./fixes { Fix, worst_first }
import ./labels { Labels }
import ./records { Vendor }
import ./releases { Release }
import ./report { Entry, Risk }

pub fn file_of(vendor: Vendor, kind: Kind) -> Text {
  labels = vendor.labels
  match kind {
    :releases => as_file(kind.columns(), vendor.releases.map(it => release_row(it, labels)))
    :fixes => as_file(kind.columns(), vendor.fixes.map(it => fix_row(it, labels)))
    :installations => installations_file(vendor.customers.flat_map(it => customer_rows(it, labels)))
  }
}

pub fn installations_file(rows: [List<Text>]) -> Text {
  as_file(Kind.installations.columns(), rows)
}

fn release_row(release: Release, labels: Labels) -> List<Text> {
  [labels.release(release.version), "{date_of(release.published)}"]
}

fn fix_row(fix: Fix, labels: Labels) -> List<Text> {
  [
    fix.written_id,
    fix.severity.name,
    fix.module,
    fix.title,
    fix.faulty_lines.map(it => labels.line(it)).join(" "),
    fix.repairs.map(it => labels.release(it)).join(" "),
  ]
}

fn customer_rows(customer: Customer, labels: Labels) -> List<List<Text>> {
  customer.installations.flat_map(site => site_rows(customer.name, site, labels))
}

pub fn site_rows(customer: Str, site: Installation, labels: Labels) -> List<List<Text>> {
  site.history.map(status => [
    customer,
    site.site,
    site.modules.join(";"),
    "{date_of(status.since)}",
    labels.release(status.running),
    status.planned.map(it => labels.release(it)) else "",
  ])
}

const report_headings: List<Text> = [
  "Customer",
  "Site",
  "Running",
  "Planned",
  "Fixes lost",
  "Earliest safe release",
  "Move plan to",
  "Lost if both are taken",
]

// The list has a row for each installation, since that's what gets upgraded.
pub fn report_file(entries: [Entry], labels: Labels) -> Text {
  rows = entries.flat_map(entry => entry.risks.map(risk => risk_row(entry.name, risk, labels)))
  as_file(report_headings, rows)
}

fn risk_row(customer: Str, risk: Risk, labels: Labels) -> List<Text> {
  [
    customer,
    risk.site,
    labels.release(risk.upgrade.from),
    labels.release(risk.upgrade.to),
    fixes_cell(worst_first(risk.lost)),
    advice_cell(risk.recommended, labels),
    advice_cell(risk.move_to, labels),
    fixes_cell(risk.warning?.lost else []),
  ]
}

fn advice_cell(advised: Release?, labels: Labels) -> Text {
  advised.map(it => labels.release(it.version)) else "None yet"
}

fn fixes_cell(fixes: [Fix]) -> Text { fixes.map(it => it.label()).join(" ") }

fn as_file(headings: [Text], rows: [List<Text>]) -> Text {
  var sheet = csv.Writer.for_people(',')
  sheet.write_row(headings)
  for row in rows { sheet.write_row(row) }

  // Excel needs this mark to read the file as UTF-8.
  "\u{feff}{sheet.take_text()}"
}
