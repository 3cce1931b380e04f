// Words a replay's steps for people to read.
import ./actions { Action }
import ./book { Book }
import ./replay { Step }
import ./terms { Notice, Status, Terms }
import ./wording { description_text, goods_text, time_text, words_text }

// One line for each thing that happened, with what an event caused indented below it.
pub fn step_lines(book: Book, step: Step) -> List<Text> {
  var lines = lapse_lines(book, step.lapsed)
  event = step.event
  lines.push("{time_text(event.at)} {event.by} {action_text(event.action.value)}")
  match step.outcome {
    :done(notices) => for notice in notices { lines.push("  {notice_text(book, notice)}") }
    :refused(refusal) => lines.push("  refused: {refusal}")
  }

  lines
}

pub fn lapse_lines(book: Book, lapsed: [Notice]) -> List<Text> {
  lapsed.map(notice => "{time_text(notice.at)} {notice_text(book, notice)}")
}

fn action_text(action: Action) -> Text {
  match action {
    :list(item) =>
      "lists {item.garment} {description_text(item.size, item.condition)} for {item.price}"
    :reprice(change) => "reprices {change.garment} to {change.price}"
    :revise(change) => {
      var text = "revises {change.garment}"
      if change.size is some(size) { text.add(", size: {words_text(size)}") }
      if change.condition is some(condition) { text.add(", condition: {words_text(condition)}") }
      text
    }
    :delist(removal) => "delists {removal.garment}"
    :relist(item) => "relists {item.garment}"
    :offer(bid) => "offers {bid.price} for {goods_text(bid.garments)}"
    :counter(counter) => "counters {counter.offer} with {counter.price}"
    :accept(reply) => "accepts {reply.offer}"
    :decline(reply) => "declines {reply.offer}"
    :withdraw(reply) => "withdraws {reply.offer}"
    :buy(bid) => "buys {goods_text(bid.garments)} for {bid.price}"
    :reschedule(change) => "reschedules {change.offer} to {time_text(change.due)}"
    :pay(reply) => "pays for {reply.offer}"
    :cancel(reply) => "wants to cancel {reply.offer}"
    :keep(reply) => "keeps {reply.offer}"
    :back_out(reply) => "backs out of {reply.offer}"
  }
}

fn notice_text(book: Book, notice: Notice) -> Text {
  terms = book.offers[notice.offer].terms
  news: Text = match notice.request {
    some(:made(request)) => "{request}"
    some(:dropped) => "not cancelled, so the deal stands"
    none => status_text(terms, notice.status)
  }

  "{notice.offer} ({terms.price} for {goods_text(terms.topic.garments)}): {news}"
}

fn status_text(terms: Terms, status: Status) -> Text {
  match status {
    :live => "{status} until {time_text(terms.expires)}"
    :unpaid | :backed_out(:buyer) => "{status}, so the goods are back on sale"
    :backed_out(:seller) => "{status}, so the goods are delisted"
    :cancelled(none) => "{status}, so the goods are paused"
    :cancelled(some(refund)) => "{status}, so {refund} is to be refunded and the goods are paused"
    else => "{status}"
  }
}
