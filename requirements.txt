# files: legacy/old_planner.py
