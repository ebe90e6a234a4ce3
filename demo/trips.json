[
  {"name": "across the hall", "from": [1, 1, 0], "to": [11, 1, 0]},
  {"name": "to bed", "from": [1, 1, 0], "to": [13, 5, 3]},
  {"name": "up the ramp", "from": [11, 5, 0], "to": [5, 13, 2]}
]
