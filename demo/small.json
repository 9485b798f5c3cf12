{
  "contracts": [
    {"id": "spring", "sponsor": "Acme", "terms": {"window_days": 3, "make_good_days": 30},
     "promises": [
       {"id": "p1", "spot": {"show": "crime", "episode": "1", "slot": "mid"},
        "airs_by": "2027-03-01", "downloads": 1000, "price": 50.00}]}
  ],
  "history": [
    {"type": "released", "date": "2027-03-01", "show": "crime", "episode": "1"},
    {"type": "downloads", "date": "2027-03-01", "show": "crime", "episode": "1", "count": 500},
    {"type": "downloads", "date": "2027-03-02", "show": "crime", "episode": "1", "count": 150},
    {"type": "downloads", "date": "2027-03-03", "show": "crime", "episode": "1", "count": 50},
    {"type": "offered", "date": "2027-03-05", "promise": "p1", "airs_by": "2027-03-08",
     "spot": {"show": "crime", "episode": "2", "slot": "mid"}, "downloads": 200}
  ]
}
