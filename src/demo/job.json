{
  "road_width_m": 6,
  "drum_width_m": 2.13,
  "spray_width_m": 3.2,
  "target_passes": 4,
  "drying_minutes": 11,
  "warning_minutes": 3
}
