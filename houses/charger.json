{
  "heater_watts": 2000,
  "circuits": [
    {"name": "Heat pump", "phase": "L2", "loads": [{"watts": 1800}]},
    {"name": "Car L1", "phase": "L1", "loads": [{"watts": 1150}]},
    {"name": "Car L2", "phase": "L2", "loads": [{"watts": 1150}]},
    {"name": "Car L3", "phase": "L3", "loads": [{"watts": 1150}]},
    {"name": "Hall lights", "phase": "L1", "loads": [{"watts": 60}]},
    {"name": "Porch lights", "phase": "L3", "loads": [{"watts": 40}]},
    {"name": "Shed lights", "phase": "L3", "loads": [{"watts": 50}]}
  ],
  "clamps": [
    {"socket": "M1", "on": "L1"},
    {"socket": "M2", "on": "L2"},
    {"socket": "M3", "on": "L3"},
    {"socket": "C1", "on": "Heat pump"},
    {"socket": "C2", "on": "Car L1"},
    {"socket": "C3", "on": "Car L2"},
    {"socket": "C4", "on": "Car L3"},
    {"socket": "C5", "on": "Hall lights"},
    {"socket": "C6", "on": "Porch lights"}
  ]
}
