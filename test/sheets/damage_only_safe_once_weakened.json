{
  "target": { "level": 8, "tolerance": 0.3 },
  "limits": { "contact_minutes": 55, "damage": 50 },
  "bowl_half_life_minutes": 60,
  "test_strands": {
    "old dye": {
      "thickness_microns": 70, "celsius": 22, "soak_minutes": 3, "minutes": 20,
      "level_before": 4, "level_after": 6.4, "warmth_before": 8, "warmth_after": 6.8,
      "damage_added": 14
    },
    "weathered": {
      "thickness_microns": 65, "celsius": 22, "soak_minutes": 1.5, "minutes": 20,
      "level_before": 5.5, "level_after": 7.6, "warmth_before": 6, "warmth_after": 4.2,
      "damage_added": 20
    }
  },
  "sections": [
    {
      "name": "back", "thickness_microns": 80, "rinse_minutes": 3,
      "bands": [
        { "name": "lengths", "history": "old dye", "celsius": 24, "level": 4, "warmth": 8, "damage": 10, "apply_minutes": 4 },
        { "name": "ends", "history": "weathered", "celsius": 22, "level": 5.5, "warmth": 6, "damage": 23, "apply_minutes": 2, "leave_on_minutes": 29 }
      ]
    }
  ]
}
