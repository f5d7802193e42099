{
  "name": "Harbor Coffee Supply",
  "products": [
    { "code": "BEANS", "name": "House beans, 12 oz", "price": 14.50 },
    { "code": "DECAF", "name": "Decaf beans, 12 oz", "price": 15.25 },
    { "code": "DRIPPER", "name": "Ceramic dripper", "price": 24.00 },
    { "code": "FILTER", "name": "Paper filters", "price": 5.99 },
    { "code": "GRINDER", "name": "Burr grinder", "price": 89.00 },
    { "code": "KETTLE", "name": "Gooseneck kettle", "price": 59.00 },
    { "code": "MUG", "name": "Stoneware mug", "price": 12.00 },
    { "code": "PRESS", "name": "French press", "price": 34.95 },
    { "code": "SCALE", "name": "Brewing scale", "price": 42.00 }
  ],
  "offers": [
    {
      "name": "Pour-over kit",
      "deal": { "type": "bundle", "items": { "DRIPPER": 1, "FILTER": 1, "KETTLE": 1 }, "price": 75.00 }
    },
    {
      "name": "Barista set",
      "is_exclusive": true,
      "deal": { "type": "bundle", "items": { "GRINDER": 1, "KETTLE": 1, "SCALE": 1 }, "price": 160.00 }
    },
    {
      "name": "Breakfast for two",
      "deal": { "type": "bundle", "items": { "PRESS": 1, "MUG": 2, "BEANS": 1 }, "price": 62.00 }
    },
    {
      "name": "Fresh grind",
      "deal": { "type": "bundle", "items": { "GRINDER": 1, "BEANS": 2 }, "price": 105.00 }
    },
    {
      "name": "Beans by the case",
      "deal": {
        "type": "quantity_break",
        "product": "BEANS",
        "tiers": [{ "from": 4, "each": 13.00 }, { "from": 12, "each": 11.50 }]
      }
    },
    {
      "name": "Office mugs",
      "deal": { "type": "quantity_break", "product": "MUG", "tiers": [{ "from": 6, "each": 9.50 }] }
    },
    {
      "name": "Welcome coupon",
      "is_exclusive": true,
      "deal": { "type": "coupon", "code": "WELCOME", "off": { "percent": 15 } }
    },
    {
      "name": "Catalog coupon",
      "deal": { "type": "coupon", "code": "SAVE10", "off": { "amount": 10.00 }, "min_spend": 100.00 }
    }
  ]
}
