{
  "contracts": [
    {"id": "acme-q1", "sponsor": "Acme Mattresses",
     "terms": {"window_days": 14, "make_good_days": 60},
     "promises": [
       {"id": "acme-1", "spot": {"show": "cold-cases", "episode": "41", "slot": "mid"},
        "airs_by": "2027-01-04", "downloads": 10000, "price": 250.00}]},
    {"id": "bolt-q1", "sponsor": "Bolt Coffee",
     "terms": {"window_days": 14, "make_good_days": 60, "max_replacements": 1},
     "promises": [
       {"id": "bolt-1", "spot": {"show": "cold-cases", "episode": "41", "slot": "pre"},
        "airs_by": "2027-01-04", "downloads": 6000, "price": 120.00}]},
    {"id": "cedar-q1", "sponsor": "Cedar Bank",
     "terms": {"window_days": 14, "make_good_days": 30},
     "promises": [
       {"id": "cedar-1", "price": 240.00, "spots": [
         {"spot": {"show": "cold-cases", "episode": "41", "slot": "post"},
          "airs_by": "2027-01-04", "downloads": 4000, "minimum": 2500},
         {"spot": {"show": "cold-cases", "episode": "44", "slot": "post"},
          "airs_by": "2027-01-25", "downloads": 4000, "minimum": 2500},
         {"spot": {"show": "night-kitchen", "episode": "7", "slot": "pre"},
          "airs_by": "2027-02-18", "downloads": 1000}]}]}
  ],
  "history": [
    {"type": "released", "date": "2027-01-04", "show": "cold-cases", "episode": "41"},
    {"type": "downloads", "date": "2027-01-04", "show": "cold-cases", "episode": "41", "count": 5200},
    {"type": "faulty", "date": "2027-01-04", "spot": {"show": "cold-cases", "episode": "41", "slot": "pre"}},
    {"type": "fixed", "date": "2027-01-05", "spot": {"show": "cold-cases", "episode": "41", "slot": "pre"}},
    {"type": "downloads", "date": "2027-01-05", "show": "cold-cases", "episode": "41", "count": 1800},

    {"type": "offered", "date": "2027-01-19", "promise": "acme-1",
     "spot": {"show": "cold-cases", "episode": "44", "slot": "mid"}, "airs_by": "2027-01-25", "downloads": 3000},
    {"type": "offered", "date": "2027-01-19", "promise": "bolt-1",
     "spot": {"show": "cold-cases", "episode": "44", "slot": "pre"}, "airs_by": "2027-01-25", "downloads": 4200},
    {"type": "released", "date": "2027-01-25", "show": "cold-cases", "episode": "44"},
    {"type": "downloads", "date": "2027-01-25", "show": "cold-cases", "episode": "44", "count": 2100},

    {"type": "offered", "date": "2027-02-09", "promise": "acme-1",
     "spot": {"show": "night-kitchen", "episode": "7", "slot": "mid"}, "airs_by": "2027-02-18", "downloads": 700},
    {"type": "accepted", "date": "2027-02-10", "promise": "acme-1",
     "spot": {"show": "night-kitchen", "episode": "7", "slot": "mid"}},
    {"type": "waived", "date": "2027-02-11", "promise": "bolt-1", "downloads": 100},
    {"type": "released", "date": "2027-02-18", "show": "night-kitchen", "episode": "7"},
    {"type": "downloads", "date": "2027-02-18", "show": "night-kitchen", "episode": "7", "count": 1300},
    {"type": "refunded", "date": "2027-02-19", "promise": "bolt-1", "downloads": 2000}
  ]
}
