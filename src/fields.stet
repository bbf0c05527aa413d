// The inputs that several routes share.
import server/owned

fn is_blank(char: Char) -> Bool {
  char.is_space() or char is '\u{200B}'..='\u{200D}' | '\u{2060}' | '\u{FEFF}'
}

// Read a saved title or name as a Text, since an older build accepted some that are blank.
pub type Name = Text
  where it.char_count() <= 200 and not it.chars.all(is_blank),
    "must have 1 to 200 characters, and not be blank"

pub type Note = Text where it.char_count() <= 2000

// A list's `after` and `limit`, from the query string.
pub type Paging = owned.Wanted<100>
