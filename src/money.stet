// What galleries owe the etcher, in cents. Nothing here reads or writes the database.
import json { Json }
import sql { Row }

const max_cents = 100_000_000

pub type Price = Int where 0 <= it <= max_cents

// What a gallery pays. A negative amount is a refund or a correction.
pub type Amount = Int
  where -max_cents <= it <= max_cents and it != 0,
    "must not be 0, and be at most 100000000 either way"

// The percentage of a sale's price that a gallery keeps.
pub type Commission = Int where 0 <= it <= 100

pub type Kind = sale | cancellation | payment
pub Kind is Json
pub Kind is Row

// A line of a statement. `due` is what it adds to the gallery's debt.
pub data Line {
  kind: Kind,
  due: Int,
  sheet_id: Int? = none,
  price: Price? = none,
  commission: Commission? = none,
  cancels: Int? = none,  // the position of the sale that it reverses
}

pub Line is Row

// A line, and where it stands. Each gallery's positions count from 1, so a page's `next` tells it
// nothing of the others' lines.
pub data PlacedLine { gallery_id: Int, position: Int, line: Line }
pub PlacedLine is Row

pub fn sale(sheet_id: Int, price: Price?, commission: Commission) -> Line {
  claim result.kind is :sale and result.sheet_id == sheet_id
  claim result.price == price and result.commission == commission

  // The gallery never owes more than it took, or is owed for a sale.
  claim 0 <= result.due <= (price else 0)

  // What it keeps is its percentage, less any fraction of a cent.
  claim if price is some(cents) { 0 <= cents * commission - (cents - result.due) * 100 < 100 }

  due = if price is some(cents) { cents - cents * commission / 100 } else { 0 }
  Line { kind: :sale, due, sheet_id, price, commission }
}

pub fn cancellation(sold: PlacedLine) -> Line {
  claim result.kind is :cancellation and result.due + sold.line.due == 0
  claim result.sheet_id == sold.line.sheet_id
  claim result.price == sold.line.price and result.commission == sold.line.commission

  Line { ..sold.line, kind: :cancellation, due: -sold.line.due, cancels: sold.position }
}

pub fn payment(amount: Amount) -> Line {
  claim result.kind is :payment and result.due + amount == 0

  Line { kind: :payment, due: -amount }
}
