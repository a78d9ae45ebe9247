// Writes records as the three files that reading.stet reads.
import csv
import ./calendar { date_of }
import ./customers { Customer }
import ./files { Kind }
import ./fixes { Fix }
import ./labels { Labels }
import ./records { Vendor }
import ./releases { Release }

pub fn file_of(vendor: Vendor, kind: Kind) -> Text {
  labels = Labels.of(vendor.releases)
  match kind {
    :releases => as_file(kind, vendor.releases.map(release_row))
    :fixes => as_file(kind, vendor.fixes.map(it => fix_row(it, labels)))
    :installations => installations_file(vendor.customers, labels)
  }
}

pub fn installations_file(customers: [Customer], labels: Labels) -> Text {
  as_file(:installations, customers.flat_map(it => customer_rows(it, labels)))
}

fn release_row(release: Release) -> List<Text> { [release.name, "{date_of(release.published)}"] }

fn fix_row(fix: Fix, labels: Labels) -> List<Text> {
  [
    fix.written_id,
    fix.severity.name,
    fix.module,
    fix.title,
    fix.faulty_lines.map(it => labels.line(it)).join(" "),
    fix.repairs.map(it => labels.release(it)).join(" "),
  ]
}

fn customer_rows(customer: Customer, labels: Labels) -> List<List<Text>> {
  var rows = List<List<Text>>()
  for site in customer.installations {
    for status in site.history {
      rows.push([
        customer.name,
        site.site,
        site.modules.join(";"),
        "{date_of(status.since)}",
        labels.release(status.running),
        status.planned.map(it => labels.release(it)) else "",
      ])
    }
  }

  rows
}

fn as_file(kind: Kind, rows: [List<Text>]) -> Text {
  var sheet = csv.Writer.for_people(',')
  sheet.write_row(kind.columns())
  for row in rows { sheet.write_row(row) }

  // Excel needs this mark to read the file as UTF-8.
  "\u{feff}{sheet.take_text()}"
}
