// Why the book refuses a change. A client gets the case's name as the error's `code`.
import error

pub table Refusal   | status: u16 | message: Literal {
  etcher_only       | 403         | "only the etcher may do that"
  no_such_sheet     | 404         | "there's no such sheet"
  no_such_edition   | 404         | "this plate has no such edition"
  plate_is_full     | 409         | "this plate has as many entries as the book allows"
  other_reworking   | 409         | "the sheet is from a different reworking of the plate"
  over_limit        | 409         | "that number is above the edition's limit"
  number_taken      | 409         | "another sheet of the edition has that number"
  limit_too_low     | 409         | "a sheet of the edition has a number above that limit"
  not_live          | 409         | "the sheet is no longer part of its edition"
  not_consigned     | 409         | "no gallery holds the sheet"
  already_sold      | 409         | "a buyer owns the sheet"
  not_sold          | 409         | "no buyer owns the sheet"
  limit_is_promised | 409         | "an edition's limit can't rise after its first sale"
  needs_confirming  | 409         | "after a sale, a lower limit is final, so it has to be confirmed"
  number_is_sold    | 409         | "a sheet that has been sold keeps its number and its edition"
  not_damaged       | 409         | "only a damaged or destroyed sheet can be replaced"
  not_destroyed     | 409         | "a sold sheet has to be recorded as destroyed before it's replaced"
  already_replaced  | 409         | "the sheet has been replaced"
  already_live      | 409         | "the sheet is already part of its edition"
  was_merged        | 409         | "an entry that was merged away can't be restored"
  same_sheet        | 409         | "that takes two different sheets"
  editions_differ   | 409         | "only sheets of one edition can swap numbers"
  galleries_differ  | 409         | "different galleries hold the two entries, so they aren't one sheet"
  still_consigned   | 409         | "a gallery still holds this entry, and a buyer owns the other"
}

pub fn Refusal.error(self) -> error.Error { error.new(@status, "{@message}", code: "{self}") }
