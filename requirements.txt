# files: legacy/box_score.py
