{
  "cell_m": 10,
  "radio": {"frequency_mhz": 1800, "loss_exponent": 3.4, "min_signal_dbm": -95, "min_sinr_db": 3},
  "models": {
    "sector": {
      "horizontal_width": 65, "vertical_width": 7, "gain_dbi": 17,
      "min_tilt": 0, "max_tilt": 14, "tilt_step": 1
    },
    "spot": {
      "horizontal_width": 30, "vertical_width": 4, "gain_dbi": 21,
      "min_tilt": 2, "max_tilt": 16, "tilt_step": 0.5
    }
  },
  "masts": [
    {
      "east_m": 1950, "north_m": 1500, "height_m": 32,
      "antennas": [
        {"name": "Market N", "model": "sector", "azimuth": 20, "power_dbm": 43, "tilt": 2},
        {"name": "Market SE", "model": "sector", "azimuth": 140, "power_dbm": 43, "tilt": 2},
        {"name": "Market W", "model": "sector", "azimuth": 260, "power_dbm": 43, "tilt": 2}
      ]
    },
    {
      "east_m": 1000, "north_m": 1900, "height_m": 28,
      "antennas": [
        {"name": "Mill N", "model": "sector", "azimuth": 0, "power_dbm": 43, "tilt": 2},
        {"name": "Mill E", "model": "sector", "azimuth": 110, "power_dbm": 43, "tilt": 2},
        {"name": "Mill SW", "model": "sector", "azimuth": 230, "power_dbm": 43, "tilt": 2}
      ]
    },
    {
      "east_m": 2850, "north_m": 1850, "height_m": 30,
      "antennas": [
        {"name": "Station NE", "model": "sector", "azimuth": 40, "power_dbm": 43, "tilt": 1},
        {"name": "Station S", "model": "sector", "azimuth": 170, "power_dbm": 43, "tilt": 1},
        {"name": "Station W", "model": "sector", "azimuth": 290, "power_dbm": 43, "tilt": 1}
      ]
    },
    {
      "east_m": 2750, "north_m": 650, "height_m": 25,
      "antennas": [
        {"name": "Quarry E", "model": "sector", "azimuth": 70, "power_dbm": 43, "tilt": 2},
        {"name": "Quarry S", "model": "sector", "azimuth": 200, "power_dbm": 43, "tilt": 2},
        {"name": "Quarry NW", "model": "sector", "azimuth": 320, "power_dbm": 43, "tilt": 2}
      ]
    },
    {
      "east_m": 1150, "north_m": 800, "height_m": 30,
      "antennas": [
        {"name": "Ferry NE", "model": "sector", "azimuth": 50, "power_dbm": 43, "tilt": 0},
        {"name": "Ferry S", "model": "sector", "azimuth": 180, "power_dbm": 43, "tilt": 0},
        {"name": "Ferry W", "model": "sector", "azimuth": 290, "power_dbm": 43, "tilt": 0}
      ]
    },
    {
      "east_m": 1900, "north_m": 2750, "height_m": 25,
      "antennas": [
        {"name": "Beacon", "model": "spot", "azimuth": 170, "power_dbm": 37, "tilt": 3}
      ]
    }
  ],
  "required": [
    {"name": "Hospital", "east_m": 2130, "north_m": 1290},
    {"name": "School", "east_m": 1300, "north_m": 1800},
    {"name": "Hill farm", "east_m": 3650, "north_m": 2550}
  ]
}
