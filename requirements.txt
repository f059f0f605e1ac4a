# The glue uses only the standard library.
