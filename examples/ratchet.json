{
  "founders": ["Ann"],
  "common": {"Ann": 8000000},
  "preferred": [
    {"name": "Series A", "issue_price": 1.00, "protection": "full_ratchet",
     "holders": {"Fund": 2000000}}
  ],
  "pre_money": 4000000,
  "investments": [{"investor": "New", "amount": 2000000}]
}
