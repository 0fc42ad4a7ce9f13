{
  "timetable": [
    {"name": "Morning peak", "first": 25200, "last": 28799, "riders": 12000},
    {"name": "Midday", "first": 28800, "last": 61199, "every": 200, "riders": 18000},
    {"name": "Evening peak", "first": 61200, "last": 68399, "riders": 20000}
  ],
  "candidates": ["Calle 32", "Calle 34", "Calle 45", "Calle 53", "Calle 63"],
  "route": [
    {"type": "stop", "name": "Calle 26", "delays": [
      {"seconds": 12, "odds": 5}, {"seconds": 16, "odds": 20}, {"seconds": 20, "odds": 30},
      {"seconds": 24, "odds": 25}, {"seconds": 28, "odds": 15}, {"seconds": 32, "odds": 5}
    ]},
    {"type": "travel", "seconds": 35},
    {"type": "signal", "name": "Calle 32", "cycle": 90, "offset": 15, "green": 45,
     "cross_green": 37, "cross_min_green": 25, "max_extension": 10},
    {"type": "travel", "seconds": 28},
    {"type": "signal", "name": "Calle 34", "cycle": 90, "offset": 40, "green": 42,
     "cross_green": 40, "cross_min_green": 34, "max_extension": 12},
    {"type": "travel", "seconds": 20},
    {"type": "stop", "name": "Av. 39", "delays": [
      {"seconds": 9, "odds": 10}, {"seconds": 13, "odds": 35}, {"seconds": 17, "odds": 30},
      {"seconds": 21, "odds": 15}, {"seconds": 25, "odds": 7}, {"seconds": 29, "odds": 3}
    ]},
    {"type": "travel", "seconds": 41},
    {"type": "signal", "name": "Calle 45", "cycle": 120, "offset": 70, "green": 55,
     "cross_green": 57, "cross_min_green": 40, "max_extension": 15},
    {"type": "travel", "seconds": 33},
    {"type": "stop", "name": "Marly", "delays": [
      {"seconds": 14, "odds": 8}, {"seconds": 18, "odds": 22}, {"seconds": 22, "odds": 30},
      {"seconds": 26, "odds": 20}, {"seconds": 30, "odds": 12}, {"seconds": 34, "odds": 8}
    ]},
    {"type": "travel", "seconds": 24},
    {"type": "signal", "name": "Calle 53", "cycle": 90, "offset": 5, "green": 44,
     "cross_green": 38, "cross_min_green": 26, "max_extension": 10},
    {"type": "travel", "seconds": 37},
    {"type": "signal", "name": "Calle 57", "cycle": 90, "offset": 38, "green": 48,
     "cross_green": 34, "cross_min_green": 24, "max_extension": 10},
    {"type": "travel", "seconds": 18},
    {"type": "stop", "name": "Calle 57", "delays": [
      {"seconds": 11, "odds": 15}, {"seconds": 15, "odds": 30}, {"seconds": 19, "odds": 25},
      {"seconds": 23, "odds": 15}, {"seconds": 27, "odds": 10}, {"seconds": 31, "odds": 5}
    ]},
    {"type": "travel", "seconds": 45},
    {"type": "signal", "name": "Calle 63", "cycle": 120, "offset": 30, "green": 58,
     "cross_green": 54, "cross_min_green": 35, "max_extension": 12},
    {"type": "travel", "seconds": 25}
  ]
}
