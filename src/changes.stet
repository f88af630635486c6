// Finds which rows a change has touched.
import server/store

// The key of each row that was added, edited or removed.
pub fn changed_keys<K: store.SavedKey + Key, V: Copy + Owned + Equal, By: store.Indexes<K, V>>(
  before: store.Table<K, V, store.InMemory, By>,
  after: store.Table<K, V, store.InMemory, By>,
) -> Set<K> {
  claim if after.has_same_origin(before) {
    every key: K { result.has(key) or after.row(key) == before.row(key) }
  }

  var keys = Set<K>()
  _ = after.all_changes(before, (key, _, _) => {
    keys.add(key)
    true
  })

  // A proof only follows `all_changes` if its closure is a simple test, so ask again with one.
  if not after.all_changes(before, (key, _, _) => keys.has(key)) {
    panic("every change was listed")
  }

  keys
}
