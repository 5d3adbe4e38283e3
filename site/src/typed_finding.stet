// Once its form has gone, all that a draft gives is the label and the text of each field that was
// typed in. This reads a finding's from those.
import drafts
import unicode
import ../../share/bands { Metres }
import ../../src/rows { Finding }

pub const level_label = "Level found (m)"
pub const flow_label = "Flow (m³/s)"
pub const date_label = "Date"
pub const note_label = "Notes"

// A date that was left as the form began isn't among the fields, so it's no difference.
pub fn is_same(typed: [drafts.Field], finding: Finding) -> Bool {
  (flow, date) = (text_in(typed, flow_label), text_in(typed, date_label))
  thousandths(text_in(typed, level_label)) == finding.level.units
    and (match finding.flow {
      some(saved) => thousandths(flow) == saved.units
      none => flow.is_blank()
    })
    and (date.is_empty() or date == "{finding.taken_on}")
    and text_in(typed, note_label) == finding.note
}

fn text_in(typed: [drafts.Field], label: Str) -> Text {
  typed.first_where(field => field.label == label)?.text else ""
}

// A field takes the digits and the separators of the reader's language, which the page isn't told.
// It refuses a lone separator that might be for thousands, so the last one is the decimal mark.
fn thousandths(typed: Str) -> Int? {
  text = unicode.nfkc(typed).replace("٫", ".").replace("−", "-").replace(" ", "")
  has_decimal_comma = (text.find_last(',') else -1) > (text.find_last('.') else -1)
  with_point = if has_decimal_comma {
    text.replace(".", "").replace(",", ".")
  } else {
    text.replace(",", "")
  }

  var plain = ""
  for character in with_point.chars {
    plain.add(unicode.digit_value(character).map(digit => "{digit}") else "{character}")
  }

  Metres.read(plain)?.units
}
