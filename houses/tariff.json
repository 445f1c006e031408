{
  "rates": [{"from": "07:00", "price": 0.3}, {"from": "23:30", "price": 0.07}],
  "export_price": 0.1,
  "standing_charge": 0.6
}
