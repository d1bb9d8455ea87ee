// Tests write yarn as letters: a is the first dye, b the second, and so on.
import ../dye { Dye }
import ../fold { Row }

pub fn yarn(text: Str) -> List<Dye> { text.bytes.map(letter => Dye.all[letter - 'a']) }

// A row from left to right, with a dot where it has no yarn.
pub fn letters(row: Row) -> Text {
  var text = ""
  for column in 0..row.width {
    text.push(if row.stitch(column) is some(dye) { 'a' + u8(Int(dye)) } else { '.' })
  }

  text
}
