#!/usr/bin/env python3
"""Runs $PROGRAM on fifty years of daily entries, with tables that have a row for each quarter inch."""
import datetime
import os
import subprocess

DAYS = 50 * 365
WELLS = {"smith": 7, "jones": 4.6, "creek": 0}

# A quarter inch is 0.29 barrels, so the wells raise a tank by 40 quarters a day.
table = " ".join(f"{quarter / 4}in={quarter * 29 / 100}" for quarter in range(721))
lines = [f"tank north {table}", f"tank south {table}"] + [f"well {name}" for name in WELLS]
north, south, tickets = 100, 100, 0
for day in range(DAYS + 1):
    date = datetime.date(1970, 1, 1) + datetime.timedelta(day)
    if day % 30 == 0:
        lines += [f"test {date}T06:00 {name} {rate}" for name, rate in WELLS.items()]
    lines.append(f"gauge {date}T07:00 north={north / 4}in,4in south={south / 4}in,2in hours creek=0")
    if day == DAYS:
        break
    lines.append(f"transfer {date}T09:00 north south 11.60")
    south += 40
    if south > 640:
        tickets += 1
        lines.append(f"ticket {date}T14:00 {tickets} south 162.40")
        lines.append(f"sale {tickets} buyer{tickets % 3} 160 70")
        south -= 560

with open("tankbook.txt", "w") as book:
    book.write("\n".join(lines))


def run(*arguments):
    return subprocess.check_output([os.environ["PROGRAM"], *arguments], text=True)


oil, wells = [line.split() for line in run("report").splitlines() if line.startswith("Total")]
assert oil[2:6] == [f"{DAYS * 11.6:.2f}", f"{tickets * 162.4:.2f}", "0.00", "0.00"], oil
assert wells[1:] == [f"{DAYS * 7:.2f}", f"{DAYS * 4.6:.2f}", "0.00", "0.00"], wells

late = run("ticket", "late", "south", "1", "--at", "1990-06-01T15:00")
assert "Corrected 1990-06-01T07:00 to 1990-06-02T07:00: produced 12.60 (was 11.60)" in late, late

assert "gross 1.00, net 1.00, 70.00 dollars" in run("sale", "late", "buyer0", "1", "70")

# The last month opens with what 600 months carried on, and closes with the measured stock.
statement = run("statement", f"{date:%Y-%m}")
bought, stock = [line.split() for line in statement.splitlines() if line.startswith("Total")]
assert stock[5] == f"{(north - 16 + south - 8) * 0.29:.2f}", statement
assert stock[3] == bought[2] and stock[6] == bought[4] == f"{int(bought[1]) * 11200}.00", statement

# A third tank stands for all fifty years, in a book that's written backward. It only adds its stock.
standing = ["tank spare 15ft=180"]
reading = "100in,4in"
for line in lines:
    standing.append(line.replace(" hours ", f" spare={reading} hours "))
    if line.startswith("gauge"):
        reading = "same"

with open("tankbook.txt", "w") as book:
    book.write("\n".join(reversed(standing)))

with_spare, _ = [line.split() for line in run("report").splitlines() if line.startswith("Total")]
assert with_spare[2:] == oil[2:6] + [f"{float(oil[6]) + 96:.2f}"], with_spare

# A late ticket from it lowers every later stock, and changes no production or loss.
late = run("ticket", "standing", "spare", "90", "--at", "1970-01-01T12:00")
assert late.count("produced 11.60 (was 11.60), unexplained loss 0.00 (was 0.00).") == DAYS
assert "spare not read 6.00 4.00 170.00" in " ".join(late.split()), late[-1000:]
