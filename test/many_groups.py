#!/usr/bin/env python3
"""Divides a sample among a million groups, with a minimum for each of 10,000 values."""
from program import printed

SIZE = 1_100_000

sizes = [1 + (i % 10 == 0) * (i // 10 % 17) for i in range(1_000_000)]
with open("in.csv", "w") as file:
    file.write("g\n" + "".join(f"{i:06}\n" * size for i, size in enumerate(sizes)))

named = {i: 1 + i % 7 for i in range(0, len(sizes), 100)}
floors = [min(named.get(i, 1), size) for i, size in enumerate(sizes)]

others, places, rounds = range(len(sizes)), SIZE, 0
while True:
    records = sum(sizes[i] for i in others)
    raised = {i for i in others if sizes[i] * places < floors[i] * records}
    if not raised:
        break
    places -= sum(floors[i] for i in raised)
    others = {i for i in others if i not in raised}
    rounds += 1
assert rounds > 2, rounds

# It takes a few seconds. Comparing each group with each minimum would take minutes,
# and so pass a run's time limit.
words = ["in.csv", f"-n{SIZE}", "-s1", "-bg", "--plan", "--minimum=1"]
words += [f"--minimum={count}:g={i:06}" for i, count in named.items()]
output = printed(*words).decode()

plan = [row.split(",") for row in output.splitlines()[1:]]
assert len(plan) == len(sizes) and sum(int(row[2]) for row in plan) == SIZE
for i, (_, _, quota, _, raised) in enumerate(plan):
    if i in others:
        assert raised == "no" and abs(int(quota) * records - sizes[i] * places) < records, i
    else:
        assert raised == "yes" and int(quota) == floors[i], i
