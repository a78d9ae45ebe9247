// Keeps opened records in the browser. They're kept as they'd be downloaded, so with no extra
// columns, and under one key, so that two sets can't get mixed.
import json
import ./files { Kind, Source }
import ./reading { read_records }
import ./records { Vendor }
import ./writing { file_of }

pub const storage_key = "records"

pub fn kept_text() -> Text? { Storage.get(:local, storage_key) }

// Returns false if the browser can't keep them. Any earlier records are gone either way, so that a
// reload doesn't bring those back in their place.
pub fn keep(vendor: Vendor) -> Bool {
  text = json.encode(Kind.all.map(kind => file_of(vendor, kind)))
  if Storage.set(:local, storage_key, text) { return true }
  erase()
  false
}

pub fn erase() { _ = Storage.set(:local, storage_key, none) }

// The text may have been changed by hand, so it's checked as chosen files are.
pub fn read_kept(text: Str) -> Vendor? {
  files = try json.try_decode<List<Text>>(text)
  read_records(files.map(it => Source { name: "", text: it })) catch _ { return none }
}
