// The record of changes that affect the sharing. Whoever sets a household count moves meat from one
// village to another, so every member can read who changed what.
import calls
import fields
import text_search
import extra/data_table { Query, ServerPage }
import server/backend { Tx, User }
import ./access
import ./account
import ./sharing { Portion }
import ./state { Entry, State }

pub fn write(edit db: State, tx: Tx, text: Str) {
  db.record.insert(db.record.size() + 1, Entry { at: tx.now, author_id: tx.user_id, text })
}

// Gives words such as "portions 1, 3, of 10.0 kg".
pub fn describe(portions: [Portion]) -> Text {
  numbers = portions.map(it => it.number).sorted().map(it => "{it}").join(", ")
  noun = if portions.size == 1 { "portion" } else { "portions" }
  "{noun} {numbers}, of {portions.sum(it => it.weight)} kg"
}

pub data ListedEntry { key number: Int, at: Moment, author: Text, text: Text }

pub ListedEntry is fields.Fields

// A query of a megabyte takes half a minute to read.
const max_query_bytes = 4_000

// Any member can add lines without limit, so the record is sent a page at a time.
export query list(user: User, db: State, query: Query = Query {}) -> ServerPage<ListedEntry> {
  var found = access.record(db, user).map(((number, entry)) => listed(db, number, entry))
  if query.search.size + query.filter.size + query.sort.size > max_query_bytes {
    fail calls.invalid("That search is too long.")
  }

  (words, chosen) = (query.search_words(), Set.of(query.filter_values("author")))
  if not chosen.is_empty() { found.retain(it => chosen.has(it.author)) }
  if not words.is_empty() { found.retain(it => has_all(it, words)) }

  order = query.order("-at")
  if order.field == "author" { found.sort_by(it => text_search.fold(it.author)) }
  if order.is_descending { found.reverse() }
  query.page_of(found)
}

fn listed(db: State, number: Int, entry: Entry) -> ListedEntry {
  ListedEntry {
    number,
    at: entry.at,
    author: account.name_of(db, entry.author_id),
    text: entry.text,
  }
}

fn has_all(entry: ListedEntry, words: [Text]) -> Bool {
  folded = text_search.fold("{entry.text} {entry.author}")
  words.all(word => folded.contains(word))
}

// The names that the record can be filtered by.
export query authors(user: User, db: State) -> List<Text> {
  names = access.record(db, user).map(((_, entry)) => Text(account.name_of(db, entry.author_id)))
  Set.of(names).keys().sorted_by(name => text_search.fold(name))
}
