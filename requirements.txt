# Only Python's standard library is needed.
# files: src/branches.py src/directions.py src/liveness.py src/marks.py src/overrides.py src/trees.py
