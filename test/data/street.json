{
  "cell_m": 100,
  "models": {
    "panel": {
      "horizontal_width": 65, "vertical_width": 8, "gain_dbi": 17,
      "min_tilt": 0, "max_tilt": 12, "tilt_step": 2
    }
  },
  "masts": [
    {
      "east_m": 0, "north_m": 100, "height_m": 30,
      "antennas": [{"name": "West", "model": "panel", "azimuth": 90, "power_dbm": 43, "tilt": 0}]
    },
    {
      "east_m": 1200, "north_m": 100, "height_m": 30,
      "antennas": [{"name": "East", "model": "panel", "azimuth": 270, "power_dbm": 43, "tilt": 12}]
    }
  ],
  "required": []
}
