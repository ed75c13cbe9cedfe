#!/usr/bin/env python3
"""Compares the built program with a plain version, on a file of several stretches.

The plain version holds every record and sorts every group. It's written from README.md, and shares
no code with the program.
"""
import csv
import io
import os
import random
from fractions import Fraction

from program import finish, printed, refusal, run, start

RECORDS = 250_000
HEADER = ["id", "region", "note", "grant"]


def splitmix(seed, position):
    z = (seed + position * 0x9E3779B97F4A7C15) % 2**64
    z = (z ^ z >> 30) * 0xBF58476D1CE4E5B9 % 2**64
    z = (z ^ z >> 27) * 0x94D049BB133111EB % 2**64
    return z ^ z >> 31


def largest_minimum(name, by, minimums):
    largest = 0
    for minimum in minimums:
        count, colon, condition = minimum.partition(":")
        column, _, value = condition.partition("=")
        if not colon or name[by.index(column)] == value.encode():
            largest = max(largest, int(count))
    return largest


def plain_quotas(sizes, floors, size, seed):
    quotas, others = list(floors), range(len(sizes))
    while True:
        records = sum(sizes[i] for i in others)
        shares = {i: Fraction(sizes[i] * size, records) for i in others}
        raised = {i for i in others if shares[i] < floors[i]}
        if not raised:
            break
        size -= sum(floors[i] for i in raised)
        others = [i for i in others if i not in raised]

    for i in others:
        quotas[i] = int(shares[i])
    order = sorted(others, key=lambda i: (-(shares[i] % 1), splitmix(seed, -1 - i)))
    for i in order[: size - sum(quotas[i] for i in others)]:
        quotas[i] += 1
    return quotas


def plain_sample(records, by, size, reserves, seed, minimums):
    groups = {}
    for record, cells in enumerate(records, 1):
        name = tuple(cells[HEADER.index(column)].encode() for column in by)
        groups.setdefault(name, []).append((splitmix(seed, record), record))

    members = [sorted(groups[name]) for name in sorted(groups)]
    sizes = [len(group) for group in members]
    asked = [largest_minimum(name, by, minimums) for name in sorted(groups)]
    quotas = plain_quotas(sizes, list(map(min, asked, sizes)), size, seed)

    def row(pick, rank, number, record):
        weight = [str(len(group)), str(quota)] if minimums else []
        return [pick, str(rank), str(record), str(number)] + weight + records[record - 1]

    sample, spare = [], []
    for group, quota in zip(members, quotas):
        sample += [row("sample", "", *member) for member in group[:quota]]
        if quota > 0:
            following = group[quota : quota + reserves]
            spare += [row("reserve", rank, *member) for rank, member in enumerate(following, 1)]

    sample.sort(key=lambda cells: int(cells[2]))
    added = ["pick", "reserve_rank", "record_number", "random_number"]
    if minimums:
        added += ["group_records", "group_sample"]
    return [added + HEADER] + sample + spare


def make_records():
    rng = random.Random(1)
    regions = ["north", "", "Ynys Môn", 'the "far" west', "a region whose name is over 32 bytes long"]
    notes = ["", "paid, in full", "x" * 90, "first\r\n\r\nsecond", "\n1,north,a,b" * 9 + "\n"]
    records = [
        [str(i), rng.choice(regions), rng.choice(notes), f"g{int(rng.paretovariate(1))}"]
        for i in range(RECORDS)
    ]

    # One record is longer than a block, and one than a stretch.
    records[1000][2] = "long " * 40_000
    records[150_000][2] = "1,north,a,b\n" * 1_500_000
    return records


def command(by, size, reserves, seed, minimums=()):
    words = ["in.csv", f"-n{size}", f"-r{reserves}", f"-s{seed}", "-v"]
    words += [f"--minimum={minimum}" for minimum in minimums]
    return words + [f"--by={column}" for column in by]


csv.field_size_limit(1 << 30)
records = make_records()
with open("in.csv", "w", newline="", encoding="utf-8") as file:
    csv.writer(file).writerows([HEADER] + records)

for request in [
    (["region", "grant"], 500, 3, 2027, []),
    (["grant", "region"], 100_000, 2, 2**64 - 1, []),
    (["region"], RECORDS, 1, 0, []),
    (["id"], 1000, 1, 5, []),  # Every group has one record, so lots decide everything.
    ([], 1, 0, 9, []),
    (["region", "grant"], 4000, 3, 2027, ["2", "25:grant=g9", '5:region=the "far" west']),
    (["grant", "region"], 100_000, 2, 1, ["40:region=", "9999999:region=Ynys Môn", "3:grant=g50"]),
    (["id"], 1000, 1, 5, ["1:id=0", "7:id=249999"]),
]:
    words = command(*request)
    output = printed(*words, cores=4)
    rows = list(csv.reader(io.StringIO(output.decode(), newline="")))
    assert rows == plain_sample(records, *request), request
    assert printed(*words, cores=1) == output, request
    printed(*words, "--out=out.csv", cores=4)
    assert open("out.csv", "rb").read() == output, request
    assert printed(*words, "--margin=0", cores=4) == output, request

for options, takes_one_pass in [([], True), (["--margin=0"], False)]:
    result = run(*command(["region"], 100_000, 2, 1), *options, cores=4)
    assert result.code == 0 and ("pass 1 " in result.messages) == takes_one_pass, result.messages

# The full pipe holds the program up while it's printing, and one byte changes meanwhile. The time
# of modification may then be put back, as `cp -p` or `touch -r` would.
for byte, keeps_time in [(b"I", False), (b"i", True)]:
    before = os.stat("in.csv")
    with start(*command(["region"], RECORDS, 0, 1)) as process:
        process.stdout.read(1)
        with open("in.csv", "r+b") as file:
            file.write(byte)
        if keeps_time:
            os.utime("in.csv", ns=(before.st_atime_ns, before.st_mtime_ns))
        code, _, messages = finish(process)
        assert code == 3 and "it has changed" in messages, (keeps_time, messages)

# Of two mistakes in different stretches, the first is reported, and nothing is printed.
records[200_000].pop()
records[-1].append("extra")
with open("in.csv", "w", newline="", encoding="utf-8") as file:
    csv.writer(file).writerows([HEADER] + records)
line = 2 + sum(1 + "".join(cells).count("\n") for cells in records[:200_000])
for cores in [1, 4]:
    result = run(*command(["region"], 10, 0, 1), cores=cores)
    assert result == refusal(1, f"line {line}: the record has fewer cells than the header"), result
