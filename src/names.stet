// Says which names of passengers, volunteers or places are the same.
import unicode

// Two names match if they have the same key. That ignores their case, which apostrophe they have,
// and how many spaces or non-breaking spaces are between their words.
pub fn key(name: Str) -> Text {
  plain = name.replace("\u{a0}", " ").replace("‘", "'").replace("’", "'")
  unicode.name_key(plain.split(' ').filter(word => not word.is_empty()).join(" "))
}

expect key("Pat \u{a0} O’NEIL") == key("pat o‘neil")

expect key(each("PatO'Neil", "Pat ONeil", "Pat O`Neil", "Pat O' Neil", "Pat\u{2009}O'Neil"))
  != key("Pat O'Neil")
