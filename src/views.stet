// What clients are shown, and the joins that fill it in. access.stet says which of these each
// caller may read.
import json { Json }
import sql { Row }
import server/row_ids { Id }
import ./access { Accounts, Editions, Lines, Plates, Role, Sheets }
import ./book { Status }
import ./money { Kind }

pub data AccountView { id: Id<Accounts>, name: Text, role: Role, commission: Int? }
pub AccountView is Json { writes_null = true }
pub AccountView is Row

pub data EditionView { id: Id<Editions>, plate_id: Int, name: Text, reworking: Int, limit: Int }
pub EditionView is Json
pub EditionView is Row { limit as "size_limit" }

pub data PlateLabel { id: Id<Plates>, title: Text }
pub PlateLabel is Json
pub PlateLabel is Row { id as "plate_id" }

pub data EditionLabel { id: Id<Editions>, name: Text, limit: Int }
pub EditionLabel is Json

pub EditionLabel is Row {
  id as "edition_id"
  limit as "size_limit"
}

// A sheet, as the etcher and the gallery that holds it see it.
pub data SheetView {
  id: Id<Sheets>,
  plate: PlateLabel,
  reworking: Int,
  edition: EditionLabel,
  number: Int,
  status: Status,
  is_damaged: Bool,
  gallery_id: Int?,
  buyer_id: Int?,
  was_sold: Bool,
  replaced_by: Int?,
  merged_into: Int?,
}

pub SheetView is Json { writes_null = true }
pub SheetView is Row

pub fn of_sheets(
  sheets: sql.Rows<Sheets>,
  editions: sql.Rows<Editions>,
  plates: sql.Rows<Plates>,
) -> sql.Rows<SheetView> {
  """
    select sheet.*, plate.title, edition.name, edition.size_limit
    from {sheets}
      join {editions} on edition.id = sheet.edition_id
      join {plates} on plate.id = sheet.plate_id
    """
}

// A sheet, as its buyer sees it.
pub data PrintView {
  id: Id<Sheets>,
  plate: PlateLabel,
  reworking: Int,
  edition: EditionLabel,
  number: Int,
  status: Status,
  is_damaged: Bool,
  replaced_by: Int?,
  others: Int,             // how many other live sheets its edition has
  withdrawn: Int,          // how many withdrawn ones it has. A sold sheet is never one of those.
  in_other_editions: Int,  // how many live and withdrawn sheets the rest of its plate has
}

pub PrintView is Json { writes_null = true }
pub PrintView is Row

pub fn of_prints(own: sql.Rows<SheetView>, counted: sql.Rows<Sheets>) -> sql.Rows<PrintView> {
  """
    select own.*, (
      select count(*) from {counted} other
      where other.edition_id = own.edition_id and other.status = 'live' and other.id <> own.id
    ) as others, (
      select count(*) from {counted} other
      where other.edition_id = own.edition_id and other.status = 'withdrawn'
    ) as withdrawn, (
      select count(*) from {counted} other
      where other.plate_id = own.plate_id and other.edition_id <> own.edition_id
        and other.status in ('live', 'withdrawn')
    ) as in_other_editions
    from {own} own
    """
}

// A line of a gallery's statement. A payment has nothing after its `due`.
pub data LineView {
  position: Int = 0,
  at: Moment,
  kind: Kind,
  due: Int,
  sheet_id: Int?,
  plate: json.AsText<PlateLabel>?,
  edition: json.AsText<EditionLabel>?,
  number: Int?,
  price: Int?,
  commission: Int?,
}

pub LineView is Json {
  writes_null = true
  skip position
}

pub LineView is Row
pub LineView is row_ids.Searchable

// A payment has no labels, and a row can hold an optional record only as JSON. So each label is
// sent its table's whole row, and keeps the fields that its type has.
pub fn of_lines(
  lines: sql.Rows<Lines>,
  sheets: sql.Rows<Sheets>,
  editions: sql.Rows<Editions>,
  plates: sql.Rows<Plates>,
) -> sql.Rows<LineView> {
  """
    select line.*, sheet.number, (
      select to_jsonb(plate) from {plates} where plate.id = sheet.plate_id
    ) as plate, (
      select to_jsonb(edition) from (select *, size_limit as "limit" from {editions}) edition
      where edition.id = sheet.edition_id
    ) as edition
    from {lines} left join {sheets} on sheet.id = line.sheet_id
    """
}
