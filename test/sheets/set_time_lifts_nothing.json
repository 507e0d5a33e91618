{
  "target": { "level": 8, "tolerance": 0.3 },
  "limits": { "contact_minutes": 55, "damage": 50 },
  "bowl_half_life_minutes": 90,
  "test_strands": {
    "virgin": {
      "thickness_microns": 70, "celsius": 22, "soak_minutes": 4, "minutes": 20,
      "level_before": 5, "level_after": 7.4, "warmth_before": 7, "warmth_after": 5.2,
      "damage_added": 12
    }
  },
  "sections": [
    {
      "name": "back", "thickness_microns": 80, "rinse_minutes": 3,
      "bands": [
        { "name": "ends", "history": "virgin", "celsius": 10, "level": 7, "warmth": 6, "damage": 12, "apply_minutes": 2, "leave_on_minutes": 5 }
      ]
    }
  ]
}
