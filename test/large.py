#!/usr/bin/env python3
"""Runs the built program on a large made-up changeover whose true pairs are known.

The checks use Python's own fractions, and nothing that the program worked out.
"""
import csv
import filecmp
import math
import os
import random
import re
import subprocess
import sys
import time
from dataclasses import dataclass, replace
from fractions import Fraction

RANGES = int(sys.argv[1]) if len(sys.argv) > 1 else 600
SHADES = [(level, tone) for level in range(1, 11) for tone in "0 1 01 10 2 3 4 43 5 6 7 8".split()]
KINDS = {"Shampoo": "SHP", "Conditioner": "COND", "Mask": "MASQUE", "Serum": "SERUM", "Gel": "GEL"}
rng = random.Random(1)
used_names = set()


@dataclass
class Product:
    identity: int
    name: str
    variant: tuple
    size: int
    pack: int
    cents: int
    discount: tuple = None  # The packs that earn it, and the percentage off.


def new_name():
    while True:
        name = "".join(rng.choice("bdfjkqvz") + rng.choice("aeiou") for _ in range(4))
        if name[:7] not in used_names:
            used_names.add(name[:7])
            return name.title()


def make_lists():
    old, new = [], []
    for _ in range(RANGES):
        name = new_name()
        is_color = rng.random() < 0.5
        if is_color:
            variants = [("shade", shade) for shade in rng.sample(SHADES, 60)]
            variants += [("volume", volume) for volume in (10, 20, 30, 40)]
        else:
            variants = [("kind", kind) for kind in KINDS]
        renamed = new_name() if is_color and rng.random() < 0.2 else name
        for variant in variants:
            for size in [60] if is_color else [250, 1000]:
                pack = rng.choice([1, 1, 6, 12])
                each = rng.randrange(300, 900)
                was = Product(len(old) + len(new), name, variant, size, pack, each * pack)
                pack = rng.choice([pack, pack, pack, 10])
                now = replace(was, name=renamed, size=rng.choice([size, size, size * 9 // 10]),
                              pack=pack, cents=(each + rng.choice([0, 0, -20, 40])) * pack)
                fate = rng.random()
                if fate > 0.03:
                    old.append(was)
                if fate < 0.97:
                    new.append(now)
    rng.shuffle(new)
    for item in old + new:
        item.discount = rng.choice([None, (6, 10), (6, 10), (6, 5), (12, 10)])
    return old, new


def old_description(product):
    sort, value = product.variant
    detail = "%d.%s" % value if sort == "shade" else f"{value} vol" if sort == "volume" else value
    return f"Acme {product.name} {detail} {product.pack} x {product.size}ml"


def new_description(product):
    sort, value = product.variant
    if sort == "shade":
        detail = "COLOUR CREAM %d/%s" % value
    else:
        detail = f"DEVELOPER {value * 3 // 10}%" if sort == "volume" else KINDS[value]
    pack = f" CASE OF {product.pack}" if product.pack > 1 else ""
    return f"ACME {product.name.upper()} {detail} {product.size} ML{pack}"


def amount(cents):
    return f"{cents // 100}.{cents % 100:02}"


def price_cents(product):
    return product.cents * 13 // 10


def cost(product, bottles):
    """What each pack costs in an order of this many bottles."""
    packs, percent = product.discount or (1, 0)
    is_earned = bottles >= packs * product.pack
    return Fraction(product.cents * (100 - percent * is_earned), 10_000)


def discount_cells(product):
    packs, percent = product.discount or (1, 0)
    return ",".join(f"{percent}%" if packs == column else "" for column in (6, 12))


def write_lists(old, new):
    # Both lists number their rows from 0, so nearly every code is reused.
    with open("catalog.csv", "w") as file:
        file.write("code,description,cost,price,6+,12+\n")
        for code, item in enumerate(old):
            amounts = f"{amount(item.cents)},{amount(price_cents(item))},{discount_cells(item)}"
            file.write(f"{code},{old_description(item)},{amounts}\n")
    with open("list.csv", "w") as file:
        file.write("code,description,cost,discount 6+,discount 12+\n")
        for code, item in enumerate(new):
            amounts = f"{amount(item.cents)},{discount_cells(item)}"
            file.write(f"{code},{new_description(item)},{amounts}\n")


def unit_cost(product, bottles):
    return cost(product, bottles) / (product.size * product.pack)


def is_rise(was, now):
    # A cost only changes at 6 or 12 packs of one of the two.
    orders = [1] + [packs * item.pack for packs in (6, 12) for item in (was, now)]
    return any(unit_cost(now, bottles) > unit_cost(was, bottles) for bottles in orders)


def check_costs(row, item):
    assert row["cost"] == amount(item.cents), row
    cells = {packs: row[f"cost {packs}+"] for packs in (6, 12)}
    written = {packs: Fraction(cell) for packs, cell in cells.items() if cell}
    packs = item.discount and item.discount[0]
    assert written == ({packs: cost(item, packs * item.pack)} if packs else {}), row


def check_row(row, was, now):
    if was and now:
        assert was.variant == now.variant, row
        assert ("rise" in row["notes"]) == is_rise(was, now), row
    if row["status"] == "paired":
        assert was.identity == now.identity, row
        carried = math.ceil(Fraction(price_cents(was) * now.pack, was.pack))
        assert row["price"] == amount(carried), row
        check_costs(row, now)
        margin = 1 - Fraction(row["cost"]) / Fraction(row["price"])
        assert ("thin" in row["notes"]) == (margin < Fraction(1, 5)), row
    elif was:
        assert row["price"] == amount(price_cents(was)), row
        check_costs(row, was)


def check_report(report, rows):
    """Each section names just the items that the update says it should."""
    listed = {}
    for section in report.split("\n\n")[1:]:
        heading = section.split(" (")[0]
        listed[heading] = re.findall(r"^  \[(\d+)\]", section, re.MULTILINE)

    def codes(status, note="", column="old code"):
        return [row[column] for row in rows
                if row["status"] == status and re.match(note, row["notes"])]

    assert listed["Hidden price rises"] == codes("paired", "hidden rise")
    assert listed.get("Other price rises", []) == codes("paired", "rise")
    assert listed["Margins below 20%"] == [row["code"] for row in rows if "thin" in row["notes"]]
    assert listed["New"] == codes("new", column="new code")
    assert listed["Discontinued"] == codes("discontinued")


def run(out, *options):
    command = [os.environ["PROGRAM"], "catalog.csv", "list.csv", "--out", out, *options]
    start = time.monotonic()
    report = subprocess.run(command, check=True, capture_output=True, text=True, timeout=120)
    print(f"{report.stdout.splitlines()[0]} ({time.monotonic() - start:.1f} s)")
    return report.stdout


def read_rows(name):
    with open(name) as file:
        return list(csv.DictReader(file))


def check_update(old, new, report):
    rows = read_rows("update.csv")
    for side, items in (("old", old), ("new", new)):
        seen = sorted(int(row[f"{side} code"]) for row in rows if row[f"{side} code"])
        assert seen == list(range(len(items))), f"an {side} item is missing or repeated"
    for row in rows:
        was = old[int(row["old code"])] if row["old code"] else None
        now = new[int(row["new code"])] if row["new code"] else None
        check_row(row, was, now)
    check_report(report, rows)

    true_pairs = len({item.identity for item in old} & {item.identity for item in new})
    found = sum(row["status"] == "paired" for row in rows)
    assert found == true_pairs, f"found {found} of {true_pairs} pairs"
    return rows


def write_decisions(rows):
    """Decides every row, by its descriptions alone. Every true pair was sure, so no other is one."""
    with open("decisions.csv", "w") as file:
        file.write("decision,old description,new description,old read as\n")
        for row in rows:
            if row["old code"] and row["new code"]:
                word = "same" if row["status"] == "paired" else "different"
            else:
                word = "discontinued" if row["old code"] else "new"
            read_as = row["old description"].upper() if word == "same" else ""
            file.write(f"{word},{row['old description']},{row['new description']},{read_as}\n")


def check_raises(plain_rows, plain_report):
    """Only thin prices change, each goes up far enough, and the report has them all."""
    report = run("raised.csv", "--raise-prices")
    rows = read_rows("raised.csv")
    assert len(rows) == len(plain_rows)
    raises = []
    for plain, row in zip(plain_rows, rows):
        if plain["status"] != "paired" or "thin" not in plain["notes"]:
            assert row == plain, row
            continue
        assert row == {**plain, "price": plain["suggested price"], "margin": row["margin"],
                       "notes": row["notes"]}, row
        price = Fraction(row["price"])
        assert price > Fraction(plain["price"]), row
        for column in ("cost", "cost 6+", "cost 12+"):
            assert not row[column] or 1 - Fraction(row[column]) / price >= Fraction(1, 5), row
        raises.append((row["code"], plain["price"], row["price"]))

    assert raises
    shown = r"^  \[(\d+)\].*\n.*; price raised from (\S+) to (\S+)$"
    assert re.findall(shown, report, re.MULTILINE) == raises
    totals, count, *rest = report.replace("price raised", "raise the price").splitlines()
    assert count == f"Prices raised: {len(raises):,}"
    assert [totals, *rest] == plain_report.splitlines()


def main():
    old, new = make_lists()
    write_lists(old, new)
    report = run("update.csv")
    rows = check_update(old, new, report)
    check_raises(rows, report)
    write_decisions(rows)

    # The decisions have to survive lists in another order.
    rng.shuffle(old)
    rng.shuffle(new)
    write_lists(old, new)
    report = run("update.csv", "--decisions", "decisions.csv")
    rows = check_update(old, new, report)
    assert all(row["decision"] for row in rows)
    assert report.splitlines()[1] == f"Decided by you: {len(rows):,}"

    assert run("again.csv", "--decisions", "update.csv") == report
    assert filecmp.cmp("again.csv", "update.csv", shallow=False)


main()
