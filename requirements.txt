# files: legacy/school_runs.py
