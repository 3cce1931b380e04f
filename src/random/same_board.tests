// Compares the board with the lines that the model's offers and deals call for.
import ../board { board_lines }
import ../wording { time_text }
import ./drawing { cents, people }
import ./haggling { haggle }
import ./model { Model, Proposal }

// The lines in one of the board's sections, without their indent.
fn section(board: [Text], title: Str) -> List<Text> {
  start = board.find_where(line => line == title) else return []
  rest = board[start + 1..]
  lines = rest[..rest.find_where(line => line.is_empty()) else rest.size]
  lines.map(line => Text(line.trim()))
}

fn live_line(model: Model, made: Proposal) -> Text {
  verb = if made.from == made.buyer { "offers" } else { "asks" }
  deadline = model.deadline(made.id) else panic("it's unanswered")
  until = time_text(deadline)
  "{made.id}: {made.from} {verb} {made.to} {cents(made.cents)} for {goods_of(made)}, until {until}"
}

fn deal_line(model: Model, made: Proposal) -> Text {
  seller = if made.from == made.buyer { made.to } else { made.from }
  var state: Text = match model.deadline(made.id) {
    some(due) => "accepted, to be paid before {time_text(due)}"
    none => "paid"
  }

  if model.live_plea(made) is some(plea) {
    side = if plea.from == seller { "seller" } else { "buyer" }
    state.add(", and the {side} asks to cancel until {time_text(plea.until)}")
  }

  "{made.id}: {made.buyer} buys {goods_of(made)} from {seller} for {cents(made.cents)}, {state}"
}

fn goods_of(made: Proposal) -> Text {
  made.garments.keys().sorted().map(garment => Text(garment)).join(" + ")
}

test "the board has just the model's live offers and deals, and everyone's moves" (seed: Int) {
  haggle(seed, 150, (market, model, _) => {
    board = board_lines(market)
    live = model.offers.filter(made => model.is_open(made))
    deals = model.offers.filter(made => model.is_owed(made) or made.fate is :paid(_))
    expect section(board, "Live offers") == live.map(made => live_line(model, made))
    expect section(board, "Deals") == deals.map(made => deal_line(model, made))
    for person in people {
      expect section(board, "{person} may") == market.moves(person).map(move => "{move}")
    }
  })
}
