// The ids that dispatchers choose, and which of them are allowed.

// The id of a route, a stop, a trip, a block or a bus. It has to fit in one segment of a URL.
pub type Name = Text where is_name(it), "must have 1 to 64 bytes, and no slash or control character"

fn is_name(text: Str) -> Bool {
  1 <= text.size <= 64
    and text != "."
    and text != ".."
    and text.bytes.all(byte => byte >= ' ' and byte != 127 and byte != '/' and byte != '\\')
}

// An id that's about to be stored. Older data may have Names that no URL reaches.
pub type NewName = Name
  where is_reachable(it), "must have 1 to 64 bytes, and no slash or control character"

// The router takes a semicolon to end a dot segment, even if it's escaped. It takes U+FFFD alone
// for a segment that it couldn't decode.
fn is_reachable(name: Str) -> Bool {
  name != "\u{fffd}" and name.split(';').all(piece => piece != "." and piece != "..")
}
