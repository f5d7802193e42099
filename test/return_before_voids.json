{
  "heading": {
    "id": "799bb08b-7e21-4479-9864-7c680ca93f5c",
    "customer": "Bob",
    "saved_at": "2027-01-06T15:51:07.895945Z"
  },
  "items": [
    {
      "code": "SCALE",
      "name": "Brewing scale",
      "quantity": 1,
      "price": 42.00,
      "discount": 0.00,
      "paid": 42.00,
      "shares": [],
      "refunds": [
        {
          "units": 1,
          "each": 42.00
        }
      ]
    }
  ],
  "subtotal": 42.00,
  "discount": 0.00,
  "total": 42.00,
  "returns": [
    {
      "id": "0930e5ac-63f0-4b2f-bd8a-3edd63fa7bbb",
      "recorded_at": "2027-01-06T15:51:07.901358Z",
      "lines": {
        "SCALE": {
          "units": 1,
          "refund": 42.00
        }
      }
    }
  ]
}
