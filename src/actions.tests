test "each refusal's words give its garment, offer or prices" {
  range = PriceRange { low: 50, high: 99.99 }
  cases: List<(Refusal, Text)> = [
    (:garment_id_taken("hat"), "hat has been listed before"),
    (:unknown_garment("hat"), "there's no garment hat"),
    (:not_for_sale("hat"), "hat isn't for sale"),
    (:not_the_seller("hat"), "only its seller can change hat"),
    (:no_garments, "no garments are named"),
    (:repeated_garment("hat"), "hat is named twice"),
    (:several_sellers, "a bundle has to come from one seller"),
    (:own_garments, "nobody can buy their own garments"),
    (:total_too_large, "the asking prices add up to more than a price can hold"),
    (:out_of_time, "the clock can't tell a later time, so no deadline can be set"),
    (:offer_id_taken("a1"), "the id a1 has been used before"),
    (:unknown_offer("a1"), "there's no offer a1"),
    (:not_yours("a1"), "that move on a1 is someone else's to make"),
    (
      :not_live("a1", :voided("hat", :delisted)),
      "a1 is no longer live (voided because hat was delisted)",
    ),
    (:already_haggling("a1"), "a1 is still live for the same goods"),
    (:out_of_range(range), "the price has to be from 50.00 to 99.99"),
    (:too_many_lowballs(range), "too many lowball bids, so the least for now is 50.00"),
    (:no_room_to_haggle, "no price is left to offer"),
    (:not_the_asking_price(72.50), "the asking price is 72.50"),
    (:nothing_to_pay("a1", :paid), "a1 isn't waiting for payment (paid)"),
    (:left_unpaid("hat"), "this buyer left hat unpaid, so can only make an offer"),
    (:not_among_goods("hat"), "hat isn't one of these goods"),
    (:not_as_seen("hat", Description { size: "M", condition: "torn" }), "hat is now (M, torn)"),
    (:nothing_to_cancel("a1", :live), "a1 isn't a standing deal (live)"),
    (:already_asked("a1"), "this side has already asked to cancel a1"),
    (:deal_is_final("a1"), "a1 has been paid for, and it's too late to ask to cancel"),
    (:no_request("a1"), "nobody is asking to cancel a1"),
    (:not_paused("hat"), "hat isn't paused"),
    (
      :due_too_soon("a1", Moment.epoch()),
      "a1's deadline can't be brought forward from 1970-01-01T00:00:00Z",
    ),
  ]
  for (refusal, words) in cases { expect "{refusal}" == words }
}
