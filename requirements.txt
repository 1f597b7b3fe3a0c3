# The Python code uses only the standard library.
