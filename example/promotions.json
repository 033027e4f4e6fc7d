{
  "version": "week-1",
  "promotions": [
    {
      "id": "lunch",
      "kind": "bundle",
      "parts": [{ "skus": ["wrap", "salad"], "quantity": 1 }, { "skus": ["tea"], "quantity": 1 }],
      "price_cents": 700
    },
    { "id": "tea-time", "kind": "coupon", "code": "TEA20", "skus": ["tea"], "off": { "percent": 20 }, "excludes": ["lunch"] },
    { "id": "spend-10", "kind": "threshold", "min_cents": 1000, "off": { "cents": 100 } }
  ]
}
