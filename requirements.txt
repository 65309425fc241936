# files: legacy/depot_siting.py
