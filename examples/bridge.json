{
  "founders": ["Ann", "Bob"],
  "common": {"Ann": 4000000, "Bob": 3000000, "Early staff": 500000},
  "preferred": [
    {"name": "Series A", "issue_price": 1.00, "protection": "broad_based",
     "holders": {"Alder Fund": 2500000, "Angel": 500000}},
    {"name": "Series B", "issue_price": 2.50, "protection": "full_ratchet",
     "holders": {"Birch Capital": 1600000, "Alder Fund": 400000}}
  ],
  "waivers": {"Series B": 50},
  "pool": {"granted": 700000, "available": 300000, "target_percent": 10},
  "pre_money": 12000000,
  "investments": [
    {"investor": "Cedar Ventures", "amount": 3500000},
    {"investor": "Supplier", "amount": 500000, "exempt": true}
  ],
  "convertibles": [
    {"holder": "Alder Fund", "amount": 1500000, "discount_percent": 20,
     "interest": {"percent": 8, "days": 270}}
  ],
  "price_places": 4
}
