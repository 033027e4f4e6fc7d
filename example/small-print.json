{
  "version": "week-2",
  "promotions": [
    { "id": "t5", "kind": "threshold", "min_cents": 5000, "off": { "cents": 500 } },
    { "id": "t15", "kind": "threshold", "min_cents": 10000, "off": { "cents": 1500 } },
    { "id": "t25", "kind": "threshold", "min_cents": 15000, "off": { "cents": 2500 } },
    { "id": "three", "kind": "bundle", "parts": [{ "skus": ["cola"], "quantity": 3 }], "price_cents": 500, "max_sets": 2 },
    { "id": "half", "kind": "coupon", "code": "HALF", "skus": ["tv"], "off": { "percent": 50 }, "max_items": 2 },
    { "id": "fifth", "kind": "coupon", "code": "FIFTH", "off": { "percent": 20 }, "max_cents": 1000 }
  ],
  "groups": [
    { "promotions": ["t5", "t15", "t25"], "max_per_cart": 1 },
    { "promotions": ["half", "fifth"], "max_per_cart": 1 }
  ]
}
