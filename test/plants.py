"""The plants that are hardest to plan, for the scripts here to share."""
MACHINES = 200

# What machine n relies on, in each shape of plant.
SHAPES = {
    "unconnected": lambda n: [],
    "tree": lambda n: [n // 8] if n else [],
    "shared core": lambda n: list(range(100)) if n >= 100 else [],
    "densest": lambda n: list(range(n)),
}


def plant_with(relies_on):
    """Every machine has a weak battery to itself."""
    numbers = range(MACHINES)
    return {
        "circuits": [{"id": 1000 + n, "name": f"Circuit {n}", "limit": 5000} for n in range(5)],
        "batteries": [
            {"id": 2000 + n, "name": f"UPS {n}", "circuit": 1000 + n % 5,
             "rated_watts": 100, "rated_minutes": 1 + n * 37 % 150}
            for n in numbers
        ],
        "machines": [
            {"id": n, "name": f"Machine {n}", "battery": 2000 + n, "watts": 100,
             "start_watts": 200 + n % 7 * 100, "relies_on": relies_on(n)}
            for n in numbers
        ],
    }
