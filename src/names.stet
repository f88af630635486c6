// What things are called, in requests and on menus.
import unicode

const id_bytes = ascii_set("abcdefghijklmnopqrstuvwxyz0123456789-")

// Staff choose ids, such as "aioli". With no capitals, two spellings can't name two rows.
pub type Id = Text
  where 1 <= it.size <= 64 and it.bytes.all(byte => id_bytes.has(byte)),
    "must be 1 to 64 lower-case letters, digits or hyphens"

pub type Name = Text
  where it.size <= 200 and not unicode.trim(it).is_empty(), "must not be blank, or over 200 bytes"
