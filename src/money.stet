// What galleries owe the etcher, in cents. Nothing here reads or writes the database.
import json { Json }
import sql { Row }

const max_cents = 100_000_000

// What a gallery pays. A negative amount is a refund or a correction.
pub type Amount = Int
  where -max_cents <= it <= max_cents and it != 0,
    "must not be 0, and be at most 100000000 either way"

// The percentage of a sale's price that a gallery keeps.
pub type Commission = Int where 0 <= it <= 100

pub type Kind = payment
pub Kind is Json
pub Kind is Row

// A line of a statement. `due` is what it adds to the gallery's debt.
pub data Line { kind: Kind, due: Int }
pub Line is Row

pub fn payment(amount: Amount) -> Line { Line { kind: :payment, due: -amount } }
