# The Last White Shirt

A Holi contest for the terminal. SPEC.md describes it, and NOTES.md lists its rules.
