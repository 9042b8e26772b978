{
  "name": "Test bench",
  "bus": { "budget_ps": 70000, "tier_limit": 2, "cable_ps_per_m": 5200 },
  "hub_models": [
    { "name": "H4", "ports": 4, "delay_ps": 20000 },
    { "name": "Mini", "ports": 2, "delay_ps": 9000 }
  ],
  "parts": [
    { "name": "desk", "hub_model": "H4", "parent": "root", "cable_mm": 1000 },
    { "name": "keypad", "parent": "desk", "port": 1, "cable_mm": 500 },
    { "name": "camera", "parent": "desk", "port": 2, "cable_mm": 9001 },
    { "name": "rack", "hub_model": "Mini", "parent": "desk", "port": 3, "cable_mm": 2000 },
    { "name": "scope", "parent": "rack", "port": 1, "cable_mm": 1500 },
    { "name": "shelf", "hub_model": "Mini", "parent": "rack", "port": 2, "cable_mm": 300 },
    { "name": "probe", "parent": "shelf", "port": 1, "cable_mm": 250 },
    { "name": "logger", "parent": "shelf", "port": 2, "cable_mm": 3500 }
  ]
}
