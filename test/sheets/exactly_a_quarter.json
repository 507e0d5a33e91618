{
  "target": { "level": 8, "tolerance": 0.3 },
  "limits": { "contact_minutes": 55, "damage": 50 },
  "bowl_half_life_minutes": 90,
  "test_strands": {
    "old dye": {
      "thickness_microns": 70, "celsius": 22, "soak_minutes": 3, "minutes": 20,
      "level_before": 4, "level_after": 6.4, "warmth_before": 8, "warmth_after": 6.8,
      "damage_added": 14
    },
    "box dye": {
      "thickness_microns": 70, "celsius": 22, "soak_minutes": 3, "minutes": 20,
      "level_before": 4, "level_after": 4.1, "warmth_before": 8, "warmth_after": 6.8,
      "damage_added": 14
    }
  },
  "sections": [
    {
      "name": "back", "thickness_microns": 80, "rinse_minutes": 3,
      "bands": [
        { "name": "lengths", "history": "old dye", "celsius": 24, "level": 4, "warmth": 8, "damage": 41.6, "apply_minutes": 4 },
        { "name": "ends", "history": "box dye", "celsius": 24, "level": 4, "warmth": 8, "damage": 10, "apply_minutes": 2, "leave_on_minutes": 14 }
      ]
    }
  ]
}
