#!/usr/bin/env python3
"""Follows a city's homes through the built program, and checks each one's figures.

Then it splits one home and joins it again, which should change no figure.
For a longer run, give the number of homes and of days as arguments.
"""
import datetime
import os
import random
import re
import subprocess
import sys

HOMES, DAYS = map(int, sys.argv[1:] or (20_000, 12))
GAP = 3
rng = random.Random(1)


class Home:
    """What really happens to a home, which the program has to work out from the exports."""

    def __init__(self, number):
        self.number = number
        self.listing = self.days = self.days_away = self.cuts = 0
        self.price = self.first_price = rng.randrange(500, 900) * 1000

    def pass_day(self, day):
        """Returns the home's rows in the day's export."""
        if day > 0:
            if rng.random() < (0.6 if self.days_away else 0.02):
                self.days_away += 1
                return ""
            if rng.random() < (0.5 if self.days_away else 0.02):
                self.price -= 1000
                self.cuts += 1
        if self.days_away:
            self.listing += 1
        if self.days_away > GAP:
            self.days, self.cuts, self.first_price = 0, 0, self.price
        # A new listing may be days old, and the first ones years. Later rows' dates are wrong.
        age = rng.randrange(3651 if day == 0 or not self.days_away else self.days_away + 1)
        if day == 0 or self.days_away:
            self.days += age
        self.days_away = 0
        self.days += 1
        listed = date(day - age)
        return self.row("Ann", listed) + (self.row("Bo", "") if self.number % 10 == 0 else "")

    def row(self, agent, listed):
        building, unit = self.number // 40, self.number % 40 + 1
        spellings = [f"{building} North Oak Street,{unit}", f"{building} N. OAK ST Apt {unit},"]
        address = spellings[self.listing % 2]
        name = f"{agent}{self.number}-{self.listing}"
        return f"{name},{address},62704,active,{self.price},2,900,{listed}\n"


def date(day):
    return str(datetime.date(2027, 1, 1) + datetime.timedelta(day))


def tdom(*arguments):
    return subprocess.check_output([os.environ["PROGRAM"], *arguments], text=True)


homes = [Home(number) for number in range(HOMES)]
tdom("gap", str(GAP))
tdom("buyer", "set", "Kim", "600000")
for day in range(DAYS):
    with open("export.csv", "w") as export:
        export.write("id,address,unit,postcode,status,price,beds,sqft,listed\n")
        export.writelines(home.pass_day(day) for home in homes)
    tdom("import", date(day), "export.csv")

# Every tenth home has two agents, and always has the same price from both.
tdom("split", *(f"Bo0-{listing}" for listing in range(homes[0].listing + 1)))
assert tdom("homes", "--all").startswith(f"{HOMES + 1:,} homes")
tdom("join", "Ann0-0", "Bo0-0")

lines = tdom("homes", "--all").splitlines()[2:]
assert len(lines) == HOMES, len(lines)
for line in lines:
    address, _, _, *figures, _ = re.split(r"  +", line)
    building, unit = map(int, re.match(r"(\d+) .*#(\d+),", address).groups())
    home = homes[building * 40 + unit - 1]
    expected = [home.days, home.price, home.first_price, home.cuts]
    assert [int(figure.replace(",", "")) for figure in figures] == expected, (line, expected)
