# The model needs only Python's standard library.
# files: src/fade_durations.py
