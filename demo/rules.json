{"rules": {"by_box": [
  ["required"],
  [],
  ["date"],
  [{"choice": ["Leeds", "Morley", "Otley", "Pudsey"]}],
  [],
  ["required"],
  [{"number": ["1", "36"]}, "unique"]
]}}
