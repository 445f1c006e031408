{
  "heater_watts": 2000,
  "supply": [{"volts": 230}],
  "circuits": [
    {"name": "Oven", "phase": "L1", "loads": [{"watts": 2000, "on_seconds": 900, "off_seconds": 2700}]},
    {"name": "Lights", "phase": "L1", "loads": [{"watts": 200}]},
    {"name": "Office", "phase": "L1", "loads": [{"watts": 300}]}
  ],
  "clamps": [
    {"socket": "M1", "on": "L1"},
    {"socket": "C1", "on": "Lights"},
    {"socket": "C2", "on": "Oven", "backward": true}
  ]
}
