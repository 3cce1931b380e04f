{
  "buyer_offer_seconds": 86400,
  "seller_offer_seconds": 43200,
  "payment_seconds": 172800,
  "floor_price": 5.00,
  "floor_percent": 50,
  "lowballs": { "below_percent": 70, "max_bids": 2, "window_seconds": 604800 }
}
