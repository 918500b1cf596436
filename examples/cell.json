{
  "floor": {"width": 12000, "depth": 8000},
  "robots": [
    {"circle": {"centre": [3600, 5200], "radius": 1300}},
    {"polygon": [[6600, 5600], [7000, 6300], [9400, 6300], [9800, 5600], [9400, 4900],
                 [8600, 4900], [8600, 4000], [7800, 4000], [7800, 4900], [7000, 4900]]}
  ],
  "fences": [
    [[4500, 600], [1000, 600], [1000, 7200], [11000, 7200], [11000, 600], [8000, 600]]
  ],
  "sensors": [
    {"polygon": [[1000, 7200], [6500, 7200], [6500, 0], [3600, 0], [1000, 2200]]},
    {"circle": {"centre": [8000, 4200], "radius": 3700}}
  ]
}
