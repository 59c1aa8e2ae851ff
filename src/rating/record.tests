// Other modules' tests share this.
pub fn name(text: Str) -> Name { Name.of(text) else panic("that's a name") }

test "names ignore case and outer spaces, and can't be blank or hold control characters" {
  expect name(" Étoile ") == Name { text: "Étoile", key: name("éTOILE").key }
  expect Name.of(each("", "  ", "a\nb", "a\u{1b}[2J")) is none
}
