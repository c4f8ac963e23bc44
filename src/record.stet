// The record of changes that affect the sharing. Whoever sets a household count moves meat from one
// village to another, so every member can read who changed what.
import fields
import server/backend { Tx, User }
import ./access
import ./account
import ./state { Entry, State }

pub fn write(edit db: State, tx: Tx, text: Str) {
  db.record.insert(db.record.size() + 1, Entry { at: tx.now, author_id: tx.user_id, text })
}

pub data ListedEntry { key number: Int, at: Moment, author: Text, text: Text }

pub ListedEntry is fields.Fields

export query list(user: User, db: State) -> List<ListedEntry> {
  access.record(db, user).reversed().map(((number, entry)) => ListedEntry {
    number,
    at: entry.at,
    author: account.name_of(db, entry.author_id),
    text: entry.text,
  })
}
