# urls.py uses only Python's standard library.
