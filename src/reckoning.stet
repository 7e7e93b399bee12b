// The table that ends a day.
import ./bargain { Bargain }
import ./debrief
import ./funds { bill }
import ./page { Page, signed }

pub fn tell(bargains: [Bargain]) -> Text {
  var rows: List<List<Text>> = [["", "You", "Her", "Missed", "Paid", "Owed"]]
  for at, each in bargains {
    rows.push(row(each.market.stall.merchant_name, bargains[at..at + 1]))
  }

  rows.push(row("Total", bargains))

  var out = Page()
  out.line("THE DAY'S RECKONING")
  out.line()
  out.columns(rows, [:left, :right, :right, :right, :right, :right])
  out.text
}

fn row(label: Str, bargains: [Bargain]) -> List<Text> {
  gains = bargains.map(each => each.market.stakes().gains(each.deal()))
  bills = bargains.map(each => bill(each.deal()))
  [
    label,
    signed(gains.sum(each => each.buyer)),
    signed(gains.sum(each => each.merchant)),
    "${bargains.sum(each => debrief.left_on_table(each))}",
    "${bills.sum(each => each.paid)}",
    "${bills.sum(each => each.owed)}",
  ]
}
