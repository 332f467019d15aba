// Which spellings are the same name. Two are if they have the same key, and there are three keys.
// Each matches all that the one before it does, and more:
//
//   case_key    Kai, kai     checks a backup's days
//   label_key   Tu'i, Tu’i   matches blocks and tickets, and checks a backup's payments
//   name_key    Tu'i, Tu‘i   says who is one picker, for all pay and every edit
//
// The page first told pickers apart by `case_key`, and by the time it had payments, by `label_key`.
// So an old day or payment may have two spellings of what's now one picker. A backup with a
// repeated name is refused whole, and old files must still restore. That's why a backup is checked
// by those two keys, and why neither may come to match any more than it does.
import unicode

pub fn tidy_name(typed: Str) -> Text { unicode.trim(typed).words().list().join(" ") }

// Ignores case, spaces at the ends, and whether an accented letter is one character or two.
pub fn case_key(name: Str) -> Text {
  // `backup.parse` states its claim in this key, so a slip here mustn't be able to weaken that.
  claim result == unicode.name_key(name)

  unicode.name_key(name)
}

// Ignores case, the kind of space, marks that can't be seen, and a phone's curly apostrophe.
pub fn label_key(label: Str) -> Text {
  var visible = ""
  for char in label.chars {
    if not unicode.is_default_ignorable(char) {
      visible.push_char(if char == '’' { '\'' } else { char })
    }
  }

  case_key(unicode.words(visible).join(" "))
}

pub fn is_same_label(a: Str, b: Str) -> Bool { label_key(a) == label_key(b) }

// Ignores what `label_key` does, and every other kind of apostrophe. I, i, ı and İ are one letter,
// since Turkish pairs them otherwise than English does.
pub fn name_key(name: Str) -> Text {
  var key = "", is_on_i = false

  // Accents come apart from their letters here, and İ is an i followed by a dot.
  for char in unicode.nfd(label_key(name)).chars {
    if unicode.mark_category(char) is none { is_on_i = char is 'i' | 'ı' }
    match char {
      '\u{60}' | '\u{b4}' | '\u{2bb}' | '\u{2bc}' | '\u{2018}' | '\u{2019}' => key.push('\'')
      'ı' => key.push('i')
      '\u{307}' => if not is_on_i { key.push_char(char) }
      else => key.push_char(char)
    }
  }

  key
}

pub fn is_same_name(a: Str, b: Str) -> Bool { name_key(a) == name_key(b) }

// Drops blanks and repeats, and makes " ana  ruiz" the "Ana Ruiz" who's already known.
pub fn spelled_as_known(typed: [Text], known: [Text]) -> List<Text> {
  claim result.all_distinct(name => name_key(name))
  claim every name in typed {
    tidy_name(name).is_empty() or any kept in result { name_key(kept) == name_key(tidy_name(name)) }
  }

  // Someone who's known is never added again in another spelling.
  claim every name in result {
    known.has(name) or every other in known { name_key(other) != name_key(name) }
  }

  // Nor is a spelling that's known swapped for another, which would lose the hours that it has.
  claim every name in result {
    typed.any(it => tidy_name(it) == name)
      or typed.any(it => is_same_name(tidy_name(it), name) and not known.has(tidy_name(it)))
  }

  var names = List<Text>()
  for name in typed.map(name => tidy_name(name)) {
    if name.is_empty() or names.any(other => is_same_name(other, name)) { continue }
    spelling = known.first_where(other => other == name)
      else known.first_where(other => is_same_name(other, name))
    names.push(spelling else name)
  }

  names
}
