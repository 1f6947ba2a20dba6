// The names of services and servers.

const max_name_size = 100

const name_characters =
  ascii_set_where(c => c is 'a'..='z' | 'A'..='Z' | '0'..='9' | '.' | '_' | '-')

pub type Name = Text where is_name(it)

fn is_name(text: Str) -> Bool {
  1 <= text.size <= max_name_size and text.bytes.all(byte => name_characters.has(byte))
}

expect is_name("web-1.eu_West") and is_name("a".repeat(100))
expect not is_name(each("", "a b", "a/b", "é", "a".repeat(101)))
