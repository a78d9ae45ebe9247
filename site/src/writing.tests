import unicode
import ./files { Source }
import ./reading { read_records }
import ./sample
import ./small { changed, files_of, small_files }

fn there_and_back(vendor: Vendor) -> Vendor {
  read_records(Kind.all.map(kind => Source { name: kind.name, text: file_of(vendor, kind) }))
}

// Equal records give the same answers on every date.
test "the sample and the small records come back as they were" {
  vendor = if each(true, false) { sample.vendor } else { read_records(small_files()) }
  expect there_and_back(vendor) == vendor
}

test "a spreadsheet is kept from running a name, and the name still comes back" {
  vendor = read_records(changed(small_files(), "Birch Grocers", `"=Birch, ""the"" Grocers"`))
  expect vendor.customers[1].name == `=Birch, "the" Grocers`
  expect file_of(vendor, :installations).contains(`"'=Birch, ""the"" Grocers"`)
  expect there_and_back(vendor) == vendor
}

test "an apostrophe that's part of a name is kept" {
  name = each("'76 Trucking", "'t Hooft", "O'Neill", "'", "'true")
  vendor = read_records(changed(small_files(), "Birch Grocers", name))
  expect vendor.customers[1].name == name
  expect there_and_back(vendor) == vendor
}

const awkward = "'=+-@,;\"\n\r\t \u{feff}\u{0}7Éa"

test "whatever a name, a module or a title has in it, it comes back" (
  picks: List<u8>,
  any_text: Text,
) {
  var alphabet = List<Text>()
  for char in awkward.chars { alphabet.push("{char}") }

  for text in [picks.map(it => alphabet[Int(it) % alphabet.size]).join(""), any_text] {
    if unicode.trim(text).is_empty() { continue }
    cell = "\"{text.replace("\"", "\"\"")}\""
    for modules in [Text("Tax"), cell] {
      files = files_of(
        "version,published\n1.0.0,2026-01-01",
        "{Kind.fixes.headings}\n-1,low,{cell},{cell},1.0,",
        "{Kind.installations.headings}\n{cell},{cell},{modules},2026-01-01,1.0.0,",
      )

      // As a list of modules, the text may be empty or have one twice.
      vendor = read_records(files) catch _ {
        expect modules == cell and text.has(';')
        continue
      }

      expect there_and_back(vendor) == vendor
    }
  }
}
