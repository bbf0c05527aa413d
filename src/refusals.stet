// Why the book refuses a change. A client gets the case's name as the error's `code`.
import error

pub table Refusal | status: u16 | message: Literal {
  no_such_edition | 404         | "this plate has no such edition"
  plate_is_full   | 409         | "this plate has as many entries as the book allows"
}

pub fn Refusal.error(self) -> error.Error { error.new(@status, "{@message}", code: "{self}") }
