{
  "name": "Desk",
  "bus": { "budget_ps": 70000, "tier_limit": 2, "cable_ps_per_m": 5200 },
  "hub_models": [{ "name": "H4", "ports": 4, "delay_ps": 20000 }],
  "parts": [
    { "name": "desk", "hub_model": "H4", "parent": "root", "cable_mm": 1000, "min_cable_mm": 1000 },
    { "name": "camera", "parent": "desk", "port": 2, "cable_mm": 9001 }
  ]
}
