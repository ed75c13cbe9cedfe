# Notes

## Open questions about the spec
- What if `--out-dir` can't be locked, as when the user may write it but not read it, or its disk has no locks? Saving without a turn could break rule 14, so for now the run exits with 3, and leaves both files alone.

## Rules that must always hold
1. The sample has exactly as many records as I asked for.
2. Each group gets at least its floor, and is never asked for more than it holds. A group that's raised gets exactly its floor, and the others share the rest by largest remainders.
3. Each group contributes precisely its lowest-numbered records, and its reserves are the next lowest, in order.
4. A cutoff that misses, or an estimate that was too low, costs another pass, and never changes the sample.
5. The same file, options and seed give the same output, on any machine and any number of cores.
6. The sample is in file order, and each record in it is exactly as the file has it.
7. A file that's malformed, or that changes while it's read, gives an error and not a sample.
8. Neither a sample nor a plan is ever written into the input file.
9. No added column has the name of another column in the same output.
10. If no group is raised, the records and reserves are the same as without `--minimum`.
11. Every row's `group_records` and `group_sample` are its own group's true counts.
12. A run with `--out-dir` that succeeds has saved `sample.csv` and `plan.csv` byte for byte as the two separate runs would have printed them.
13. `--out-dir` saves no plan unless its sample has been saved.
14. When every run into a folder has succeeded, its sample and plan come from the same run.
15. If either name in `--out-dir` is taken by anything but a plain file that I may write, the run leaves both alone.
16. A warning never changes the sample or the plan.
17. No save changes or deletes the input.

## Other rules
- Groups are told apart by their cells' exact values. Case and spaces matter, quotes around a cell don't, and an empty cell is a value like any other.
- Groups are numbered in 32 bits, so a file with over 4 billion of them stops the program. It would need some 600 GB of memory to get that far.
- With no `--by`, the whole file is one group.
- Largest remainders can give nothing to a very small group that has no floor. The program then warns that groups were left out, and such a group gets no reserves.
- Reserves are ranked within each group. A group gets 3 unless `--reserves` says otherwise, and fewer if it runs out of records. Groups' reserves, and the plan's rows, are in the order of the groups' names.
- A sample that's larger than the file is refused, and never shortened. A sample of 0 is just the header.
- A `--by` column has to match exactly one name in the header.
- A `--minimum`'s VALUE is a cell's value and not CSV, so a quote in it stands for itself: `5" nail` matches the cell `"5"" nail"`.
- A `--minimum` of the wrong form, or for a column that isn't in `--by`, is refused before the file is even opened. A VALUE that no group has is refused even if its N is 0, and of several the first is reported.
- Column names are compared in the same way for `--by`, for `--minimum` and for an added column's suffix: case and spaces matter, and quotes around a name don't. The input's own names never change, even if they repeat.
- Every record has as many cells as the header. A stray quote, or a carriage return outside quotes with no line feed after it, is an error. The message gives the line on which the first bad record begins.
- Blank lines are skipped, even in a file with one column.
- A warning of a damaged export comes last, once the whole result has been printed or saved. So a run that fails to save, or that a closed pipe ends, gives none.
- A second header that has a byte-order mark and then a quote is malformed, like any cell with a quote inside it, so it gets an error and not the warning.
- The text needn't be UTF-8, as long as its separators, quotes and line endings are ASCII.
- The output has the input's separator and byte-order mark, and every row ends as the header does.
- A change to the file is noticed by its size, its time of modification or its time of status change (ctime). So renaming, linking, replacing or removing it during a run, or changing its permissions, is an error too. If a change comes while the sample is being printed, some rows may already be out, and only the message and the exit code say so. `--out` and the files in `--out-dir` keep their old contents.
- The refusal of an `--out`, a file in `--out-dir` or a standard output that's the input file comes before any complaint about the file's contents, the `--by` columns or the sample's size. So does that of an `--out-dir` that isn't a folder, but an input that can't be opened is reported first. With `--out` or `--out-dir`, standard output isn't checked.
- The two names in `--out-dir` are checked after the refusals to write into the input and to save from an unfinished save, and before any complaint about the file's contents, the `--by` columns or the sample's size. A link there that can't be followed, as in a loop, is named first, since it can't be compared with the input. Both names are checked again when the run's turn comes.
- Runs into one folder only take turns to save, so they read their inputs side by side, and the one that started first may save last. There's no limit on the wait, and after 10 s a run says on standard error what it's waiting for.
- Once `--out-dir` has saved the sample, a change to the input doesn't stop the plan, which describes the file that the sample came from.
- A run that's interrupted while it saves may leave part of a sample or a plan in a hidden file beside `--out`, or in `--out-dir`. The next save to that name removes it. If the input is another hard link to that file, it keeps its name and contents, but the run may report that it has changed, and has to be repeated.
