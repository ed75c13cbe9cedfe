# Reviews

## 2027-01-08, at 9f311e0
**No bug found.**

### What I tried
- **Answers.** About 6,000 generated files, each with three requests, against a Python model of README.md's steps. The printed sample, `--plan` and both files of `--out-dir` matched byte for byte, and so did the size that refused minimums need. The files had all four separators, mixed quoting and line endings, blank lines, NULs, bytes that aren't UTF-8, cells that look like records, clashing column names and tied remainders. The requests had extreme seeds, margins, reserves and minimums.
- **Damage.** About 5,200 files with a byte added or dropped, or cut short, often at a block's or a stretch's edge. Each gave the right count, or the right line in its error.
- **Size.** 4.4 billion records (18 s), 100 million records in 5 GB, 3 million groups, 30,000 minimums, 100,000 columns, a cell of 1 GB, 500 MB of blank lines, and files whose first records mislead the estimate. None of the others took over 10 s.
- **The system.** Oddly named and linked folders, the input inside the folder, a full device, a limit on file size, a closed or stalled output, a run paused for two minutes, and one to four cores. In 400 runs of `--out-dir`, I sent a signal, or cut, extended, edited or replaced the input, at a random moment. Each file was always whole, and the plan was never new without the sample.
- **Not tried:** a user other than root, a real power cut, a system with no /dev/stdout, or another processor.

### For the owner to decide
These are gaps that README.md or NOTES.md names. I saw each happen, and each could hurt a user. The worst are first.

1. **Two runs into one folder can both succeed and leave a plan that isn't the sample's.** I started `examples/payments.csv -s 1 -b region --out-dir audit` with `-n 4` and with `-n 6` together. In 104 of 200 tries the folder ended with one's sample and the other's plan, with exit code 0 from both and no message. That's the mistake that `--out-dir` was meant to prevent, and rule 12 in NOTES.md makes no exception for it. Should runs take turns, or the second be refused?
2. **A failure between the two saves leaves the new sample beside the old plan,** as the ticket allows. But it also happens when the failure could have been foreseen. If plan.csv is a symbolic link, the run replaces sample.csv and only then exits with 3, and repeating it doesn't help. Should both names be checked before either is saved?
3. **A file that's cut off in its last column is sampled as if whole.** With `2,south,1200` cut to `2,south,12`, the sample has an amount of 12, and the exit code is 0. Should a last line with no ending get a warning?
4. **An edit through a memory mapping can go unnoticed.** I changed every record from `old` to `new` while a sample was being printed, through pages that had already been written to. It had 41,276 old rows and 958,724 new ones, and the exit code was 0. Is a check of the contents worth another read?
5. **The input can still be harmed in three ways.**
   - `in.csv -n 4 -s 1 > in.csv` leaves it empty. The shell does that, so no program could stop it.
   - `in.csv -n 1 -s 1 -b region --plan 2>> in.csv` adds the warning to it and exits with 0. The next run finds the file malformed.
   - If the input is the hidden file that an interrupted save left, such as `audit/.sample.csv.….saving~`, then `--out-dir audit` or `--out audit/sample.csv` deletes it, saves nothing, and says only that it "has changed". It would take someone trying to salvage a partial sample.
6. **A request that will be refused can first take a lot of memory.** On 100 million records in 100,000 groups, `-n 2000 --minimum 2000` took 1.2 GB and 6 s. So did `-n 150000000` with about 100 groups and no minimum, which README.md doesn't mention.
