{
  "chart": [
    [0, 0], [50, 105], [100, 294], [150, 535], [200, 818], [250, 1133],
    [300, 1477], [350, 1846], [400, 2236], [450, 2645], [500, 3071], [550, 3511],
    [600, 3963], [650, 4427], [700, 4900], [750, 5380], [800, 5867], [850, 6360],
    [900, 6856], [950, 7354], [1000, 7854], [1050, 8354], [1100, 8852], [1150, 9348],
    [1200, 9841], [1250, 10328], [1300, 10808], [1350, 11281], [1400, 11745], [1450, 12197],
    [1500, 12637], [1550, 13063], [1600, 13471], [1650, 13862], [1700, 14230], [1750, 14575],
    [1800, 14890], [1850, 15173], [1900, 15414], [1950, 15603], [2000, 15708]
  ],
  "chart_error": {"litres": 1},
  "chart_curve": 16,
  "dip_error": 2,
  "delivery_error": {"percent": 0.2},
  "pumps": [
    {"name": "yard", "top_flow": 40, "rollover": 100000, "drift_percent": 0.2, "reading_error": 1},
    {"name": "gate", "top_flow": 60, "rollover": 1000000, "drift_percent": 0.2, "reading_error": 1}
  ]
}
