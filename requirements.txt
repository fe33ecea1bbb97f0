# files: legacy/pallet_list.py
