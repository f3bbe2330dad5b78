{
  "fields": {
    "quantity": {"whole_digits": 11, "decimals": 4},
    "unit_price": {"whole_digits": 11, "decimals": 2},
    "amount": {"whole_digits": 13, "decimals": 2}
  },
  "record_equations": ["gross = round(quantity * unit_price, 2)"],
  "sale_equations": [
    "paid = sum(gross) - sum(discount) + sum(surcharge) + sum(freight)",
    "sum(1) <= 990"
  ],
  "repairs": {
    "max_price_change": {"amount": "0.01", "percent": "0.1"},
    "max_price_decimals": 3,
    "split": true,
    "max_discount": {"amount": "0.10"},
    "max_surcharge": {"amount": "0.10"}
  }
}
