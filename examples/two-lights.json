{
  "departure": 0,
  "candidates": ["A", "B"],
  "route": [
    {"type": "stop", "name": "Portal",
     "delays": [{"seconds": 10, "odds": 1}, {"seconds": 17, "odds": 3}]},
    {"type": "travel", "seconds": 15},
    {"type": "signal", "name": "A", "cycle": 60, "offset": 0, "green": 30,
     "cross_green": 24, "cross_min_green": 18, "max_extension": 10},
    {"type": "travel", "seconds": 20},
    {"type": "signal", "name": "B", "cycle": 60, "offset": 25, "green": 25,
     "cross_green": 29, "cross_min_green": 15, "max_extension": 10}
  ]
}
