{
  "top_speed_mm_per_s": 30000,
  "scanners": [
    {"id": 1, "distance_mm": 10000, "encoder": {"nm_per_count": 1000000, "counter_bits": 16}},
    {"id": 2, "distance_mm": 50000, "encoder": {"nm_per_count": 500000, "counter_bits": 32}}
  ]
}
