"""Sheets the size of a North American rate deck, with problems planted in them."""
import random

SUPPLIERS = ["alpha", "beta", "gamma", "delta"]
RATE_HEADER = "prefix,rate,increment,effective"
ROUTE_HEADER = "prefix,suppliers,effective"

rng = random.Random(1)
exchanges = [f"1{number}" for number in rng.sample(range(200_000, 1_000_000), 160_000)]
pockets = {f"{exchange}55": rng.choice(SUPPLIERS) for exchange in exchanges[:500]}


def write(name, header, rows):
    with open(f"{name}.csv", "w") as file:
        file.write("\n".join([header, *rows]) + "\n")


def some_date():
    return f"{rng.choice([2026, 2027])}-{rng.randint(2, 12):02}-{rng.randint(1, 28):02}"


def write_deck():
    """Writes the customer's sheet, the routes and each supplier's sheet in the current folder."""
    write("customer", RATE_HEADER, [
        "53,0.8,60/60,2027-03-01",
        *(f"{exchange},0.02,6/6,2026-01-01" for exchange in exchanges),
    ])
    write("routes", ROUTE_HEADER, [f"1,{' > '.join(SUPPLIERS)},2026-01-01"])
    for supplier in SUPPLIERS:
        write(supplier, RATE_HEADER, [
            *(f"1,0.01,6/6,2026-{month:02}-01" for month in range(1, 13)),
            *(f"{exchange},0.00{rng.randint(1000, 9999)},{rng.choice(['1/1', '6/6'])},{some_date()}"
              for exchange in exchanges),
            *(f"{prefix},0.25,6/6,2027-06-01"
              for prefix, owner in pockets.items() if owner == supplier),
        ])
