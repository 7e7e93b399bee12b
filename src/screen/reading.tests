// Reads the screen as a player would, and remembers what it said. Nothing here judges it.
import ../deal { Deal, Delivery, Payment, Terms }
import ../market { Stall }

// Reads the deal in the row with this label, such as "A: $90 for desk + owl, carry, cash".
pub fn printed_deal(screen: Str, label: Str, stall: Stall) -> Deal? {
  rows = screen.lines()
  row = try rows.first_where(line => line.starts_with("  {label} "))
  (before, some(after)) = row.cut_text(" for ") else return none
  spaced = after.replace(",", "")
  words = spaced.words().list()
  var extras = [false; 4]
  for at in 0..4 { extras[at] = words.has(stall.goods[at + 1].name) }
  [delivery] = words.filter_map(word => Delivery.from_name(word)) else panic("no delivery")
  [payment] = words.filter_map(word => Payment.from_name(word)) else panic("no payment")
  price = before.cut_last('$').1?.to_int() else panic("no price")
  Deal { terms: Terms { extras, delivery, payment }, price }
}

pub fn dollars_in(row: Str) -> List<Int> {
  row.words().filter_map(word => word.replace("$", "").to_int())
}

// Reads the two gains from a row such as "Missed  +$3  -$20  $90 for desk, carry, cash".
pub fn gains_in(row: Str) -> (Int, Int) {
  dollars = dollars_in(row)
  (dollars[0], dollars[1])
}

pub fn is_call_back(screen: Str) -> Bool { screen.contains("split the difference") }

// What the player means by a line.
pub type Intent = offering(Deal) | accepting(Deal) | going_back | other_move | no_move

// What the player has been shown so far.
pub data Seen {
  stall: Stall,
  a: Deal,
  b: Deal? = none,
  asked: List<Deal>,
  recent: List<Terms> = [Terms {}],  // The terms that she has quoted, latest first.
  steps_back: Int = 0,               // Since she last quoted.
  can_haggle: Bool = true,
  was_warned: Bool = false,
  held: Intent? = none,       // The last line was held back, to be said again.
  money: (Int, Int)? = none,  // The purse and the credit, by the player's own count.
}

pub fn Seen.new(stall: Stall, opening: Str, money: (Int, Int)? = none) -> Seen {
  a = printed_deal(opening, "A:", stall) else panic("no opening price")
  Seen { stall, a, asked: [a], money }
}

pub fn Seen.read(edit self, intent: Intent, screen: Str) {
  @held = if screen.contains("Say it again") { intent } else { none }
  @was_warned = @was_warned or screen.contains("patience is nearly gone")
  @a = printed_deal(screen, "A:", @stall) else return
  @b = printed_deal(screen, "B:", @stall)
  @asked.push_unique(@a)
  if @b is some(b) { @asked.push_unique(b) }
  if @is_new_quote(intent, screen) { @start_afresh() }
  if intent == :going_back { @steps_back += 1 }
  @can_haggle = screen.contains("You have patience for")
}

// Whether the A and B on this screen are a counteroffer or a call-back, and not just shown again.
pub fn Seen.is_new_quote(self, intent: Intent, screen: Str) -> Bool {
  (intent is :offering(_) and @can_haggle) or is_call_back(screen)
}

fn Seen.start_afresh(edit self) {
  fresh: List<Terms> = if @b is some(b) { [b.terms, @a.terms] } else { [@a.terms] }
  @recent = fresh + @recent.filter(terms => not fresh.has(terms))
  @steps_back = 0
}

pub fn Seen.is_short_for(self, deal: Deal) -> Bool {
  (purse, credit) = @money else return false
  charge(deal).0 > purse or charge(deal).1 > credit
}

// What a deal takes from the purse and from the credit.
pub fn charge(deal: Deal) -> (Int, Int) {
  match deal.terms.payment {
    :cash => (deal.price, 0)
    :half => (deal.price.ceil_div(2), deal.price / 2)
    :later => (0, deal.price)
  }
}
