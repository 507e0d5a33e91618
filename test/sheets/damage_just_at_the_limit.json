{
  "target": { "level": 7.4, "tolerance": 0.3 },
  "limits": { "contact_minutes": 55, "damage": 25 },
  "bowl_half_life_minutes": 90,
  "test_strands": {
    "virgin": {
      "thickness_microns": 70, "celsius": 22, "soak_minutes": 4, "minutes": 20,
      "level_before": 5, "level_after": 7.4, "warmth_before": 7, "warmth_after": 5.2,
      "damage_added": 25
    }
  },
  "sections": [
    {
      "name": "back", "thickness_microns": 70, "rinse_minutes": 3,
      "bands": [
        { "name": "roots", "history": "virgin", "celsius": 22, "level": 5, "warmth": 7, "damage": 0, "apply_minutes": 3, "leave_on_minutes": 20 }
      ]
    }
  ]
}
