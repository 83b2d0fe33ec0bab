// Finds the dips in a road that are worth patching. These are the functions that C calls.
