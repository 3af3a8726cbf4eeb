const sinking = Timeline([
  Correction { day: 20, registered: 5000, actual: 4900 },
  Correction { day: 10, registered: 5000, actual: 4970 },
])

expect [9, 10, 19, 20].map(day => corrected(800, 0, DayNumber(day), sinking))
  == [800, 770, 770, 700]

expect [9, 10, 19, 20].map(day => corrected(800, -30, DayNumber(day), sinking))
  == [830, 800, 800, 730]
