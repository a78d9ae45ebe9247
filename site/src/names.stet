// Which spellings name the same customer, site or module.
import unicode

// Two names have the same key if they differ only in case, in the spaces around them or in how an
// accent is typed. Unicode would fold ß to ss as well, but Weiß and Weiss are different surnames.
pub fn name_key(name: Str) -> Text {
  letters = unicode.nfd(unicode.trim(name)).replace("ẞ", "ß")
  unicode.nfc(letters.split_text("ß").list().map(it => unicode.fold_full(it)).join("ß"))
}
