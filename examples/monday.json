{
  "opens": "06:00", "closes": "09:00", "limit": 4,
  "analyzers": [
    {"name": "Strip", "kind": "quick", "detects": 1, "minutes": 5},
    {"name": "LC-MS", "kind": "conclusive", "detects": 0.1, "minutes": 20}
  ],
  "tankers": [
    {"name": "Mallow", "arrives": "06:00", "compartments": [
      {"silo": "North", "farms": {"Byrne": 5000}},
      {"silo": "North", "farms": {"Kelly": 3000, "Walsh": 1000}}
    ]}
  ],
  "simulation": {"farms": {"Walsh": 30}}
}
