# files: legacy/whole_laps.py
