{
  "name": "Harbor Coffee Supply",
  "products": [
    { "code": "BEANS", "name": "House beans, 12 oz", "price": 14.50 },
    { "code": "DECAF", "name": "Decaf beans, 12 oz", "price": 15.25 },
    { "code": "DRIPPER", "name": "Ceramic dripper", "price": 24.00 },
    { "code": "FILTER", "name": "Paper filters", "price": 5.99 },
    { "code": "GRINDER", "name": "Burr grinder", "price": 89.00 },
    { "code": "KETTLE", "name": "Gooseneck kettle", "price": 59.00 },
    { "code": "MUG", "name": "Stoneware mug", "price": 12.00 },
    { "code": "PRESS", "name": "French press", "price": 34.95 },
    { "code": "SCALE", "name": "Brewing scale", "price": 42.00 }
  ]
}
