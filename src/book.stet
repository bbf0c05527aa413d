// One plate's pages of the book, and the changes that can be made to them. Nothing here reads or
// writes the database: register.stet loads a Book, applies a Change to it and saves it.
import sql { Row }
import ./refusals { Refusal }

// A change loads all of its plate's entries, so these quotas keep it quick.
pub const max_editions = 1000
pub const max_sheets = 10_000

// A sheet's number or an edition's limit: the 7 or the 20 of "7/20".
pub type Number = Int where 1 <= it <= max_sheets

pub data Edition { name: Text, reworking: Int, limit: Number }
pub Edition is Row { limit as "size_limit" }

pub data Book { editions: Map<Int, Edition> = Map() }

pub type Change =
  | open_edition(id: Int, edition: Edition)
  | amend_edition(id: Int, name: Text?, limit: Number?)

pub fn Book.apply(edit self, change: Change) {
  match change {
    :open_edition(id, edition) => @open_edition(id, edition)
    :amend_edition(id, name, limit) => @amend_edition(id, name, limit)
  }
}

// ## Editions

fn Book.open_edition(edit self, id: Int, edition: Edition) {
  require not @editions.has(id)

  if @editions.size >= max_editions { fail Refusal.plate_is_full }
  @editions[id] = edition
}

fn Book.amend_edition(edit self, id: Int, name: Text?, limit: Number?) {
  var edition = @editions.get(id) else fail Refusal.no_such_edition
  if name is some(new_name) { edition.name = new_name }
  if limit is some(new_limit) { edition.limit = new_limit }
  @editions[id] = edition
}
