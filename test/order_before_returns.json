{
  "heading": {
    "id": "43c75f97-96de-4529-b684-6b9c58c1e918",
    "customer": "Ann Lee",
    "saved_at": "2027-01-06T14:17:42.757776Z"
  },
  "items": [
    {
      "code": "BEANS",
      "name": "House beans, 12 oz",
      "quantity": 4,
      "price": 14.50,
      "discount": 10.21,
      "paid": 47.79,
      "shares": [
        {
          "offer": "Breakfast for two",
          "amount": 2.26
        },
        {
          "offer": "Beans by the case",
          "amount": 4.50
        },
        {
          "offer": "Catalog coupon",
          "amount": 3.45
        }
      ],
      "refunds": [
        {
          "units": 1,
          "each": 11.94
        },
        {
          "units": 3,
          "each": 11.95
        }
      ]
    },
    {
      "code": "MUG",
      "name": "Stoneware mug",
      "quantity": 7,
      "price": 12.00,
      "discount": 20.80,
      "paid": 63.20,
      "shares": [
        {
          "offer": "Breakfast for two",
          "amount": 3.74
        },
        {
          "offer": "Office mugs",
          "amount": 12.50
        },
        {
          "offer": "Catalog coupon",
          "amount": 4.56
        }
      ],
      "refunds": [
        {
          "units": 1,
          "each": 9.02
        },
        {
          "units": 6,
          "each": 9.03
        }
      ]
    },
    {
      "code": "PRESS",
      "name": "French press",
      "quantity": 1,
      "price": 34.95,
      "discount": 7.44,
      "paid": 27.51,
      "shares": [
        {
          "offer": "Breakfast for two",
          "amount": 5.45
        },
        {
          "offer": "Catalog coupon",
          "amount": 1.99
        }
      ],
      "refunds": [
        {
          "units": 1,
          "each": 27.51
        }
      ]
    }
  ],
  "subtotal": 176.95,
  "discount": 38.45,
  "total": 138.50
}
