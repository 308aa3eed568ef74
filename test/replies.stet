// Reads the `key=value` fields of a reply, for the tests in src/ and the script beside this file.

pub fn field(reply: Str, key: Str) -> Text {
  reply.words().filter_map(word => word.strip_prefix("{key}=")).first()
    else panic("no {key} in {reply}")
}

pub fn number(reply: Str, key: Str) -> Int {
  field(reply, key).to_int() else panic("{key} isn't a number in {reply}")
}
