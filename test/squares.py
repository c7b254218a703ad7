"""Names the squares of the scenes that the scripts beside this file write."""


def square(column, row):
    """Both count from 0, so (0, 0) is A1. This goes as far as column AZ."""
    return f"{'A' * (column // 26)}{chr(ord('A') + column % 26)}{row + 1}"
