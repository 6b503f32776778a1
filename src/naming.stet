// How names are compared, and how they're quoted in a list and read back from one.
//
// The quiz's page has to do all three in JavaScript, so quiz_script.html repeats them. The compiler
// can't tell if the two drift apart, and the page could then save a sheet that can't be marked.
// After a change to either, run `stet test --scripts`, which tries the page in Chromium.
import unicode
import ./text_file { BadLine }

// Two names are the same if their keys are. Invisible characters go first, since one could split a
// run of spaces, or a letter from its accent.
// If this changes, so must `nameKey` in quiz_script.html.
pub fn name_key(name: Str) -> Text {
  var visible = ""
  for c in name.chars {
    if not is_invisible(c) { visible.push_char(c) }
  }

  unicode.name_key(unicode.words(visible).join(" "))
}

fn is_invisible(c: Char) -> Bool {
  c is '\u{ad}' | '\u{200b}' | '\u{200c}' | '\u{200d}' | '\u{2060}' | '\u{feff}'
}

// A name as it's written in a list that has `mark` between its names. One that could be misread
// there goes in quotes, and any quotes of its own are doubled.
// If this changes, so must `written` in quiz_script.html.
pub fn set_apart(name: Str, mark: Str) -> Text {
  claim result == name or result == `"` + name.replace(`"`, `""`) + `"`

  if not name.contains(mark) and not name.starts_with(`"`) { return name }
  `"` + name.replace(`"`, `""`) + `"`
}

// The names in an answer, which has a + between them. This undoes `set_apart`.
// If this changes, so must `roomIn` in quiz_script.html.
pub fn split_names(written: Str) -> List<Text> {
  var names = List<Text>(), rest = unicode.trim(written)
  if rest.is_empty() { return names }
  loop {
    (name, after) = if rest.strip_prefix(`"`) is some(quoted) {
      cut_at_closing_quote(quoted)
    } else {
      end = rest.find_or_end('+')
      (copy unicode.trim(rest[..end]), rest[end..])
    }

    if name.is_empty() { fail BadLine { message: "a room's name is missing" } }
    names.push(name)
    if unicode.trim(after).is_empty() { return names }
    next = unicode.trim(after).strip_prefix("+")
      else fail BadLine { message: "expected a + after the closing quote" }
    rest = unicode.trim(next)
  }
}

// Returns the name, whose own quotes were doubled, and what follows it.
fn cut_at_closing_quote(quoted: Str) -> (Text, Str) {
  var name = "", rest = quoted
  loop {
    (part, some(after)) = rest.cut('"') else fail BadLine { message: "a quote isn't closed" }
    name += part
    rest = after.strip_prefix(`"`) else return (name, after)
    name += `"`
  }
}
