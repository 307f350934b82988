// Names that tell a flock's sheep apart on the screen.
import unicode
import ../share/sheep { Sheep }

// Returns the wanted name, with a number if another sheep's already looks like it.
pub fn unused(flock: [Sheep], wanted: Str) -> Text {
  base: Text = if look_of(wanted).is_empty() { "Sheep" } else { without(wanted, is_unruly) }
  var name = base, number = 1
  while flock.any(sheep => look_of(sheep.name) == look_of(name)) {
    number += 1
    name = "{base} {number}"
  }

  name
}

// Other invisible characters stay in a name, since emoji and some scripts need them.
fn look_of(name: Str) -> Text {
  visible = without(name, c => is_unruly(c) or unicode.is_default_ignorable(c))
  unicode.name_key(unicode.nfkc(visible))
}

// Whether it's a control character, or one that changes the direction of the text after it.
fn is_unruly(c: Char) -> Bool {
  unicode.category(c) is :control or c is '\u{202a}'..='\u{202e}' | '\u{2066}'..='\u{2069}'
}

// Leaves one space between words, as a page would show them.
fn without(name: Str, is_dropped: fn(Char) -> Bool) -> Text {
  var kept = ""
  for c in name.chars {
    if c.is_space() or not is_dropped(c) { kept.push_char(c) }
  }

  unicode.words(kept).join(" ")
}
