# dips
Finds the dips in a road that are worth patching, as a library for a C program. SPEC.md describes it.
