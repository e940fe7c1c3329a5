"""The service's limits, as NOTES.md gives them."""
MAX_CIRCUITS = 200  # at an address
MAX_FACILITIES = 500  # in a path
MAX_ORDERS = 1000  # on a circuit
MAX_CALLS = 10**6
MAX_CENTS = 10**12
LONGEST_LABEL = "𝒜" * 200


def long_codes(count):
    """Returns the longest codes. They only differ at the end, so they take the longest to compare."""
    return [f"{n:064}" for n in range(count)]
