// The two queries that walk back through a print's replacements, from each sheet to the one that it
// replaced. `sheets_leading_to` starts from many sheets, so each of its steps is an array.
// `standing_sale` starts from one, so each of its steps is a single id, which is quicker.
import sql { Row }
import ./access { Lines, Sheets }
import ./money { PlacedLine }

pub data SheetId is Row { id: Int }

// The sheets whose chain of replacements ends with one of the buyer's. Going back from those visits
// each sheet once, where going forward from every print would cover a long chain again and again.
// Each step back is one row, or Postgres would expect millions, and take 0.4 s to compile the
// query.
pub fn sheets_leading_to(buyer_id: Int, sheets: sql.Rows<Sheets>) -> sql.Rows<SheetId> {
  """
    with recursive step (ids) as (
      select array(select id from {sheets} where buyer_id = {buyer_id} and replaced_by is null)
      union all
      select array(select id from {sheets} where replaced_by = any(step.ids))
      from step where cardinality(step.ids) > 0)
    select unnest(ids) as id from step
    """
}

// The line that charged for this sheet, or for one that it replaced however far back, unless that's
// been reversed. A cancellation names its sale's sheet, so a sale stands while it's that sheet's
// last line. Those sheets have one such sale at most, since a print is only resold once it's back.
pub fn standing_sale(
  sheet_id: Int,
  sheets: sql.Rows<Sheets>,
  lines: sql.Rows<Lines>,
) -> sql.Rows<PlacedLine> {
  """
    with recursive print (id) as (
      select {sheet_id}::bigint
      union all
      select (select sheet.id from {sheets} where sheet.replaced_by = print.id)
      from print where print.id is not null)
    select latest.* from print, lateral (
      select * from {lines} where line.sheet_id = print.id order by line.id desc limit 1
    ) latest
    where latest.kind = 'sale'
    """
}
