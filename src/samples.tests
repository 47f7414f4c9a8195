// Fonts for the tests of other modules.
import ./font { Font }
import ./parse
import ./shape { NodeId }

// Makes a description from a short form, such as "root 10 a b=; a 300 b?; b 4". Each table has a
// name, a size and its links. `=` marks a long offset, and `?` a link that may be widened. A table
// is padded to its size with its own number, which comes before its links.
pub fn describe(short_form: Str) -> Text {
  var text = ""
  for number, entry in short_form.split(';').list() {
    words = entry.words().list()
    var padding = words[1].to_int() else panic("a table's size follows its name"), links = ""
    for word in words[2..] {
      name = word.trim_suffix("=").trim_suffix("?")
      tag = if word.ends_with("?") { " wide ffff" } else { "" }
      links.add(if word.ends_with("=") { "offset32 {name}\n" } else { "offset16 {name}{tag}\n" })
      padding -= if word.ends_with("=") { 4 } else { 2 }
    }

    text.add("table {words[0]}\nfill {padding} {(number % 255).hex(2)}\n{links}")
  }

  text
}

pub fn sample(short_form: Str) -> Font { parse.parse(describe(short_form)) }

pub fn names(source: Font, order: [NodeId]) -> Text {
  order.map(node => source.tables[node].name).join(" ")
}
