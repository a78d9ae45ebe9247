// Writes records as the three files that reading.stet reads.
import csv
import ./calendar { date_of }
import ./customers { Customer }
import ./files { Kind }
import ./fixes { Fix }
import ./records { Vendor }
import ./releases { Release }

pub fn file_of(vendor: Vendor, kind: Kind) -> Text {
  match kind {
    :releases => as_file(kind, vendor.releases.map(release_row))
    :fixes => as_file(kind, vendor.fixes.map(fix_row))
    :installations => installations_file(vendor.customers)
  }
}

pub fn installations_file(customers: [Customer]) -> Text {
  as_file(:installations, customers.flat_map(customer_rows))
}

fn release_row(release: Release) -> List<Text> {
  [release.version.label(), "{date_of(release.published)}"]
}

fn fix_row(fix: Fix) -> List<Text> {
  [
    "{fix.id}",
    fix.severity.name,
    fix.module,
    fix.title,
    fix.faulty_lines.map(it => it.label()).join(" "),
    fix.repairs.map(it => it.label()).join(" "),
  ]
}

fn customer_rows(customer: Customer) -> List<List<Text>> {
  var rows = List<List<Text>>()
  for site in customer.installations {
    for status in site.history {
      rows.push([
        customer.name,
        site.site,
        site.modules.join(";"),
        "{date_of(status.since)}",
        status.running.label(),
        status.planned?.label() else "",
      ])
    }
  }

  rows
}

fn as_file(kind: Kind, rows: [List<Text>]) -> Text {
  var sheet = csv.Writer.for_people(',')
  sheet.write_row(kind.columns())
  for row in rows { sheet.write_row(row) }

  // Excel needs this mark to read the file as UTF-8.
  "\u{feff}{sheet.take_text()}"
}
