// A model of the histories and the statements, written from NOTES.md. Where the server looks back
// through a print's replacements for its sale, this hands the sale on to each replacement.
import ./book { Actor, Change, Sheet }
import ./book_model { Model, Small, Step }
import ./money { Price }

// A sheet's id is its position, as in the book's model.
pub data Entry { sheet: Int, by: Actor, action: Text, price: Int?, before: Sheet?, after: Sheet }
pub data Sale { gallery: Int, sheet: Int, price: Int?, commission: Int }
pub data Line { gallery: Int, kind: Text, due: Int, sale: Sale? = none }

pub data Trade {
  entries: List<Entry> = [],
  lines: List<Line> = [],
  commissions: Map<Int, Int> = Map(),
  uncanceled: Map<Int, Sale> = Map(),  // by the sheet that the buyer has now
  paid: Map<Int, Int> = Map(),
}

fn Sale.share(self) -> Int { ((@price else 0) * (100 - @commission)).ceil_div(100) }

// This is the rule itself, and doesn't look at the lines.
pub fn Trade.balance(self, gallery: Int) -> Int {
  sales = @uncanceled.values().filter(sale => sale.gallery == gallery)
  sales.sum(sale => sale.share()) - (@paid.get(gallery) else 0)
}

pub fn Trade.pay(edit self, gallery: Int, amount: Int) {
  @paid.get_or_insert(gallery, 0) += amount
  @lines.push(Line { gallery, kind: "payment", due: -amount })
}

fn action_of(change: Change) -> Text {
  :on_sheet(_, action) = change else return "enter"
  match action {
    :return_to_studio => "return"
    :cancel_sale => "cancel-sale"
    :set_damaged(_) => "condition"
    else => "{action}".cut('(').0
  }
}

pub fn Trade.record(edit self, by: Actor, change: Change, was: Model, now: Model) {
  action = action_of(change)
  price: Int? = if change is :on_sheet(_, :sell(_, some(cents))) { cents } else { none }
  for sheet, after in now.sheets {
    before = was.sheets.get(sheet)
    if before != after {
      @entries.push(Entry { sheet, by, action, price, before, after })
    }
  }

  match change {
    :on_sheet(sheet, :sell(_, _)) => if was.sheets[sheet].gallery_id is some(gallery) {
      sale = Sale { gallery, sheet, price, commission: @commissions.get(gallery) else 0 }
      @uncanceled[sheet] = sale
      @lines.push(Line { gallery, kind: "sale", due: sale.share(), sale })
    }
    :on_sheet(sheet, :replace(new_id, _)) => if @uncanceled.swap_remove(sheet) is some(sale) {
      @uncanceled[new_id] = sale
    }
    :on_sheet(sheet, :cancel_sale) => if @uncanceled.swap_remove(sheet) is some(sale) {
      @lines.push(Line { gallery: sale.gallery, kind: "cancellation", due: -sale.share(), sale })
    }
    else => {}
  }
}

// Steps that are drawn freely seldom cancel a sale, and hardly ever a replacement's. These all
// happen to one print.
pub type Event =
  | sold(gallery: Small?, buyer: Small, price: Price?)
  | canceled
  | replaced
  | canceled_while_destroyed
  | restored(is_canceled_first: Bool)

pub fn steps_for(events: [Event; 11]) -> List<Step> {
  var steps = List<Step>(), sheet = 0
  for event in events {
    match event {
      :sold(gallery, buyer, price) => {
        if gallery is some(holder) { steps.push(:consign(sheet, holder)) }
        steps.push(:sell(sheet, buyer, price))
      }
      :canceled => steps.push(:cancel_sale(sheet))
      :replaced | :canceled_while_destroyed => {
        steps.push(:destroy(sheet))
        if event is :canceled_while_destroyed { steps.push(:cancel_sale(sheet)) }
        steps.push(:replace(sheet, 0))
        sheet += 1
      }
      :restored(is_canceled_first) => {
        steps.push(:destroy(sheet))
        if is_canceled_first { steps.push(:cancel_sale(sheet)) }
        steps.push(:restore(sheet))
      }
    }
  }

  steps
}
