# Notes

## Rules that must always hold
1. The sample has exactly as many records as I asked for.
2. Each group gets at least its floor, and is never asked for more than it holds. A group that's raised gets exactly its floor, and the others share the rest by largest remainders. So if none is raised, the records and reserves are the same as without `--minimum`.
3. Each group contributes precisely its lowest-numbered records, and its reserves are the next lowest, in order.
4. The same file, options and seed give the same output, on any machine and any number of cores. A cutoff that misses, or an estimate that was too low, only costs another pass, and a warning changes nothing.
5. The sample is in file order, and each record in it is exactly as the file has it.
6. A file that's malformed, or that changes while it's read, gives an error and not a sample.
7. The input is never harmed: no sample or plan is written into it, and no save changes or deletes it.
8. No added column has the name of another column in the same output.
9. Every row's `group_records` and `group_sample` are its own group's true counts.
10. The two files in `--out-dir` are a pair. A run that succeeds has saved them byte for byte as two separate runs would have printed them, and when every run into a folder has succeeded, both come from the same run. No plan is saved unless its sample has been, and neither is if either name is taken by anything but a plain file that I may write.

## Other rules

### Reading the file
- Every record has as many cells as the header. A stray quote, or a carriage return outside quotes with no line feed after it, is an error. The message gives the line on which the first bad record begins.
- Blank lines are skipped, even in a file with one column.
- The text needn't be UTF-8, as long as its separators, quotes and line endings are ASCII.
- Cells and column names are always compared by their exact values: for groups, `--by`, `--minimum` and an added column's suffix. Case and spaces matter, quotes around a cell don't, and an empty cell is a value like any other. A value on the command line isn't CSV, so `5" nail` matches the cell `"5"" nail"`.
- A `--by` column has to match exactly one name in the header. Other names may repeat.
- Renaming, linking, replacing or removing the file during a run, or changing its permissions, counts as a change to it.
- Groups are numbered in 32 bits, so a file with over 4 billion of them stops the program. It would need some 600 GB of memory to get that far.

### The result
- A sample of 0 is just the header.
- Groups' reserves, and the plan's rows, are in the order of the groups' names.
- The output has the input's separator and byte-order mark, and every row ends as the header does.
- If the input changes while the sample is being printed, some rows may already be out, and only the message and the exit code say so. `--out` and the files in `--out-dir` keep their old contents. But once `--out-dir` has saved the sample, a change doesn't stop the plan, which describes the file that the sample came from.
- A warning of a damaged export comes last, once the whole result has been printed or saved. So a run that fails to save, or that a closed pipe ends, gives none.

### Saving
- Runs into one folder only take turns to save, so they read their inputs side by side, and the one that started first may save last. There's no limit on the wait, and after 10 s a run says on standard error what it's waiting for.
- Both names in `--out-dir` are checked again when the run's turn comes, and plan.csv once more when the sample has been saved.
- A run that's interrupted while it saves may leave part of a sample or a plan in a hidden file beside `--out`, or in `--out-dir`, until the next save to that name. If the input is another hard link to that file, it keeps its name and contents, but the run may report that it has changed, and has to be repeated.

### Refusals
A run with several faults reports the first of these, with the exit code in brackets.
1. The command line is wrong, as when a `--minimum` has the wrong form or names a column that isn't in `--by` (2).
2. The input can't be opened (3).
3. `--out-dir` isn't a folder (3).
4. The result would go into the input (2), or its place is a link that can't be followed, as in a loop, and so can't be compared with the input (3). sample.csv is compared before plan.csv.
5. The result is to be saved, and the input looks like an unfinished save (2).
6. sample.csv or plan.csv can't be replaced (3).
7. The header is missing or malformed (1).
8. A `--by` column doesn't match exactly one name (2).
9. A record is malformed (1).
10. No group has a `--minimum`'s VALUE, even if its N is 0 (2). Of several, the first is reported.
11. The file has fewer records than `--size` (1).
12. The floors add up to more than `--size` (1).
