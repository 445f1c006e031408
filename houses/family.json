{
  "heater_watts": 2000,
  "circuits": [
    {"name": "Kitchen", "phase": "L1", "loads": [
      {"name": "fridge", "watts": 120, "lag_degrees": 45, "on_seconds": 600, "off_seconds": 1200},
      {"name": "kettle", "watts": 2200, "start_seconds": 2, "on_seconds": 180, "off_seconds": 10620}
    ]},
    {"name": "Heat pump", "phase": "L2", "loads": [
      {"watts": 1800, "lag_degrees": 35, "on_seconds": 900, "off_seconds": 900}
    ]},
    {"name": "Water heater", "phase": "L3", "loads": [
      {"watts": 3000, "start_seconds": 2400, "on_seconds": 3600, "off_seconds": 39600}
    ]},
    {"name": "Laundry", "phase": "L3", "loads": [
      {"watts": 450, "lag_degrees": 55, "on_seconds": 5400, "off_seconds": 81000}
    ]},
    {"name": "Lights", "phase": "L2", "loads": [{"watts": 85, "lag_degrees": -25}]},
    {"name": "Garage", "phase": "L1", "loads": [{"name": "freezer", "watts": 60, "lag_degrees": 40}]},
    {"name": "Office", "phase": "L1", "loads": [{"watts": 110}]}
  ],
  "clamps": [
    {"socket": "M1", "on": "L3"},
    {"socket": "M2", "on": "L1", "backward": true},
    {"socket": "M3", "on": "L2"},
    {"socket": "C1", "on": "Water heater", "backward": true},
    {"socket": "C2", "on": "Lights"},
    {"socket": "C3", "on": "Garage", "gain": 0.8, "lag_degrees": -24},
    {"socket": "C5", "on": "Kitchen"},
    {"socket": "C11", "on": "Laundry"},
    {"socket": "C18", "on": "Heat pump", "backward": true}
  ],
  "faults": {"overrun": 0.0002, "flipped_bit": 0.0002, "skipped_sample": 0.0001}
}
