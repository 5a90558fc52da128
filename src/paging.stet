// Sends a list in pages. The store's own cursors aren't given out, since it answers one that it
// can't read with the first page, and a client would then count those rows twice.
import codec
import crc
import error
import json { Json }
import server/store

// Returns the rows that follow `from`, which is "" or an earlier `next` of the list with this name.
pub fn page<K: store.SavedKey + Json, V: Copy + Owned, In: store.Place<V>, Item: Copy + Owned>(
  take rows: store.Iter<K, V, In>,
  list: Str,
  from: Str,
  limit: Int,
  to_item: fn(K, V) -> Item,
) -> store.Page<Item> {
  if not from.is_empty() {
    rows = rows.after(key_in<K>(from, list) else fail bad_from())
  }

  found = rows.page("", limit, (key, row) => some((cursor_after(key, list), to_item(key, row))))
  next = if found.next is none { none } else { found.items.last()?.0 }
  store.Page { items: found.items.map(((_, item)) => item), next }
}

pub fn bad_from() -> error.Error {
  error.bad_request(
    "`from` has to be a `next` of this list, just as it was given.",
    code: "bad_from",
  )
}

fn cursor_after<K: Copy + Json>(key: K, list: Str) -> Text {
  with_checksum(codec.base64_url(json.encode((list, key))))
}

fn key_in<K: Json + Owned>(cursor: Str, list: Str) -> K? {
  (body, _) = cursor.cut('.')
  if cursor != with_checksum(body) { return none }
  bytes = try codec.from_base64(body)
  (of_list, key) = try json.try_decode<(Text, K)>(try bytes.utf8())
  if of_list == list { key } else { none }
}

// A CRC differs whenever any one character does.
fn with_checksum(body: Str) -> Text { "{body}.{crc.crc32(0, body).hex(8)}" }
