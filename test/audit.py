"""audit.py CUSTOMERS JOB PAPER LIMIT

Compares a job's reports with what the demo printer put on paper. It knows only the demo
statements' page headings, and shares nothing with the program.
"""
import collections
import csv
import pathlib
import re
import sys

customer_file, job, paper, limit = sys.argv[1:]


def read_csv(path):
    with open(path, newline="") as file:
        return list(csv.DictReader(file))


accounts, home_of, postal_key = collections.defaultdict(list), {}, {}
for row in read_csv(customer_file):
    accounts[row["household"]].append(row["account"])
    home_of[row["account"]] = row["household"]
    postal_key[row["household"]] = (row["zip"], row["address"], row["household"])

listed = read_csv(f"{job}/households.csv")
assert sorted(row["household"] for row in listed) == sorted(accounts)
assert read_csv(f"{job}/reprint.csv") == [row for row in listed if row["status"] == "withheld"]

pages_of, trays_of = collections.defaultdict(list), collections.defaultdict(set)
for tray in pathlib.Path(paper).glob("tray-*.txt"):
    sides = tray.read_text().split("\f")[:-1]
    assert len(sides) <= 2 * int(limit), tray
    order = []
    for at, side in enumerate(sides):
        if not side:
            continue
        account, page, count = re.search(r"Account (\S+) +Page (\d+) of (\d+)", side).groups()
        assert at % 2 != int(page) % 2, "a statement begins on the back of a sheet"
        home = home_of[account]
        pages_of[home].append((account, int(page), int(count)))
        trays_of[home].add(tray.stem)
        order.append(postal_key[home])
    assert order == sorted(order), tray

for row in listed:
    home = row["household"]
    pages = pages_of[home]
    counts = {account: count for account, _, count in pages}
    whole = [(a, n + 1, counts.get(a)) for a in accounts[home] for n in range(counts.get(a, 1))]
    assert trays_of[home] <= {f"tray-{row['tray']}"}, row
    if row["status"] == "confirmed":
        assert pages == whole and len(pages) == int(row["pages"]), row
    elif row["status"] == "uncertain":
        assert pages == whole[: len(pages)], row
    else:
        assert row["status"] == "withheld" and not pages, row

ticketed = []
for ticket in pathlib.Path(job, "tickets.txt").read_text().split("\f\n")[:-1]:
    title, totals, verdict, *pieces = ticket.splitlines()
    number = re.match(r"TRAY (\d+):", title).group(1)
    inside = [row for row in listed if row["tray"] == number]
    assert [line.split()[2] for line in pieces] == [row["household"] for row in inside], title
    assert totals.endswith(f" {sum(int(row['sheets']) for row in inside)} of {limit} sheets"), title
    assert (verdict == "READY TO MAIL") == all(row["status"] == "confirmed" for row in inside), title
    ticketed.append(number)
assert sorted(ticketed) == sorted({row["tray"] for row in listed} - {""})
