{
  "opens": "06:00",
  "closes": "10:00",
  "limit": 4,
  "analyzers": [
    {"name": "Strip-1", "kind": "quick", "detects": 1, "minutes": 5, "control_every": 3},
    {"name": "Strip-2", "kind": "quick", "detects": 1, "minutes": 5, "repair_minutes": 20},
    {"name": "LC-MS", "kind": "conclusive", "detects": 0.1, "minutes": 20, "control_every": 2}
  ],
  "tankers": [
    {"name": "Mallow", "arrives": "06:00", "compartments": [
      {"silo": "North", "farms": {"Byrne": 5200, "Kelly": 3800}},
      {"silo": "North", "farms": {"Murphy": 4600, "Ryan": 4100, "Walsh": 300}}
    ]},
    {"name": "Fermoy", "arrives": "06:30", "compartments": [
      {"silo": "North", "farms": {"Doyle": 4000, "Ó Sé": 3500}},
      {"silo": "South", "farms": {"Lynch": 3000, "Nolan": 2500, "Quinn": 2500}}
    ]},
    {"name": "Kanturk", "arrives": "07:10", "compartments": [
      {"silo": "South", "farms": {"Brennan": 6000, "Healy": 2400}}
    ]},
    {"name": "Macroom", "arrives": "09:50", "compartments": [
      {"silo": "East", "farms": {"Daly": 4400, "Foley": 900}}
    ]}
  ],
  "simulation": {
    "farms": {"Walsh": 18, "Nolan": 40, "Doyle": 2.5},
    "faults": [{"analyzer": "Strip-2", "from": "06:28", "reads": "low"}]
  }
}
