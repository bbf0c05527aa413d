// What galleries owe the etcher, in cents. Nothing here reads or writes the database.

// The percentage of a sale's price that a gallery keeps.
pub type Commission = Int where 0 <= it <= 100
