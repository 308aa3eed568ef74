// The names and numbers that requests and layouts are made of.
import ./refusal { Refusal }

pub type Name = Text where is_name(it)

fn is_name(text: Str) -> Bool {
  1 <= text.size <= 32 and text.bytes.all(c => c is 'a'..='z' | 'A'..='Z' | '0'..='9' | '-' | '_')
}

pub fn parse_name(word: Str) -> Name { Name.of(word) else fail Refusal.bad_name }

pub fn parse_number(word: Str) -> Int { word.parse_digits(10) else fail Refusal.bad_number }
