import ./helpers { delist, list, reprice, revise, shop }
import ./terms { Listing }

test "a seller changes a listing's price, size and condition one at a time" {
  var market = shop()
  market.act("sam", reprice("coat", 80))
  market.act("sam", revise("coat", size: "L"))
  market.act("sam", revise("coat", condition: "worn"))
  description = Description { size: "L", condition: "worn" }
  expect market.book.listings["coat"] == Listing { seller: "sam", price: 80, description }
}

test "only its seller changes a listing, and only while it's for sale" {
  var market = shop()
  change = each(reprice("coat", 1), revise("coat", size: "S"), delist("coat"))
  expect Market.new().act("sam", change) fails :unknown_garment("coat")
  expect market.act("tia", change) fails :not_the_seller("coat")
  market.act("sam", delist("coat"))
  expect market.act("sam", change) fails :not_for_sale("coat")
}

test "a garment's id is never used again" {
  var market = shop()
  expect market.act("tia", list("coat", 5)) fails :garment_id_taken("coat")
  market.act("sam", delist("coat"))
  expect market.act("sam", list("coat", 5)) fails :garment_id_taken("coat")
}
