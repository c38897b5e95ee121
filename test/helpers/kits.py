"""Builds the largest kits that the catalog allows."""
from .shop import ok, swap


def add_wide_parts(shop, kit, kit_price=10_000_000, piece_price=100, deliveries=2):
    """Adds a part and 99 others, and returns those with a replacement that would make the part a
    kit of 1,000 of each. A delivery is enough for 100 lines of 10,000."""
    pieces = [f"{kit}{n}" for n in range(99)]
    shop.add_parts([kit], kit_price)
    shop.add_parts(pieces, piece_price)
    for piece in pieces:
        for _ in range(deliveries):
            ok(shop.warehouse, "POST", f"/parts/{piece}/stock", {"change": 1_000_000_000})
    return pieces, {"swaps": [swap(kit, pieces, 1000)]}


def add_wide_kit(shop, kit, **options):
    """Records that replacement too, and returns the kit's parts."""
    pieces, replacement = add_wide_parts(shop, kit, **options)
    ok(shop.engineer, "POST", "/replacements", replacement)
    return pieces


def add_deep_kit(shop, name):
    """Returns a part that becomes a kit of 49 in 49 steps, and that kit. Each piece's via takes 5 KB.
    There's one of its first piece in stock, two of its second, and so on."""
    chain, pieces = ([f"{name}-{mark}{n}".ljust(40, "x") for n in range(49)] for mark in "cp")
    shop.add_parts(chain, 1000)
    for stock, piece in enumerate(pieces, 1):
        shop.add_parts([piece], 1, stock)
    for part, successors in zip(chain, [[each] for each in chain[1:]] + [pieces]):
        ok(shop.engineer, "POST", "/replacements", {"swaps": [swap(part, successors)]})
    return chain[0], pieces
