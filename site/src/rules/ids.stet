// Rows are told apart by their ids, and a settlement names its terms by them.

pub fn are_distinct<T, K: Equal>(rows: [T], key_of: fn(T) -> K) -> Bool {
  claim result == rows.all_distinct(key_of)

  for at, row in rows {
    if rows[..at].any(earlier => key_of(earlier) == key_of(row)) { return false }
  }

  true
}
