# Reviews

## 2027-01-08, at 9f311e0
**No bug found.**

### What I tried
- **Answers.** About 6,000 generated files, each with three requests, against a Python model of README.md's steps. The printed sample, `--plan` and both files of `--out-dir` matched byte for byte, and so did the size that refused minimums need. The files had all four separators, mixed quoting and line endings, blank lines, NULs, bytes that aren't UTF-8, cells that look like records, clashing column names and tied remainders. The requests had extreme seeds, margins, reserves and minimums.
- **Damage.** About 5,200 files with a byte added or dropped, or cut short, often at a block's or a stretch's edge. Each gave the right count, or the right line in its error.
- **Size.** 4.4 billion records (18 s), 100 million records in 5 GB, 3 million groups, 30,000 minimums, 100,000 columns, a cell of 1 GB, 500 MB of blank lines, and files whose first records mislead the estimate. None of the others took over 10 s.
- **The system.** Oddly named and linked folders, the input inside the folder, a full device, a limit on file size, a closed or stalled output, a run paused for two minutes, and one to four cores. In 400 runs of `--out-dir`, I sent a signal, or cut, extended, edited or replaced the input, at a random moment. Each file was always whole, and the plan was never new without the sample.
- **Not tried:** a user other than root, a real power cut, a system with no /dev/stdout, or another processor.

### For the owner to decide
These are gaps that README.md or NOTES.md names. I saw each happen, and each could hurt a user. The worst are first.

1. **Two runs into one folder can both succeed and leave a plan that isn't the sample's.** I started `examples/payments.csv -s 1 -b region --out-dir audit` with `-n 4` and with `-n 6` together. In 104 of 200 tries the folder ended with one's sample and the other's plan, with exit code 0 from both and no message. That's the mistake that `--out-dir` was meant to prevent, and rule 12 in NOTES.md makes no exception for it. Should runs take turns, or the second be refused?
2. **A failure between the two saves leaves the new sample beside the old plan,** as the ticket allows. But it also happens when the failure could have been foreseen. If plan.csv is a symbolic link, the run replaces sample.csv and only then exits with 3, and repeating it doesn't help. Should both names be checked before either is saved?
3. **A file that's cut off in its last column is sampled as if whole.** With `2,south,1200` cut to `2,south,12`, the sample has an amount of 12, and the exit code is 0. Should a last line with no ending get a warning?
4. **An edit through a memory mapping can go unnoticed.** I changed every record from `old` to `new` while a sample was being printed, through pages that had already been written to. It had 41,276 old rows and 958,724 new ones, and the exit code was 0. Is a check of the contents worth another read?
5. **The input can still be harmed in three ways.**
   - `in.csv -n 4 -s 1 > in.csv` leaves it empty. The shell does that, so no program could stop it.
   - `in.csv -n 1 -s 1 -b region --plan 2>> in.csv` adds the warning to it and exits with 0. The next run finds the file malformed.
   - If the input is the hidden file that an interrupted save left, such as `audit/.sample.csv.….saving~`, then `--out-dir audit` or `--out audit/sample.csv` deletes it, saves nothing, and says only that it "has changed". It would take someone trying to salvage a partial sample.
6. **A request that will be refused can first take a lot of memory.** On 100 million records in 100,000 groups, `-n 2000 --minimum 2000` took 1.2 GB and 6 s. So did `-n 150000000` with about 100 groups and no minimum, which README.md doesn't mention.

## 2027-01-08, at 4726713
**No bug found.** The code is the same as in the review above, so I looked where that one didn't.

### What I tried
- **Other vector instructions.** About 15,000 generated files against a new Python model, each with the AVX-512, AVX2 and plain x86-64 code. For the last two I used scratch copies of the program with its test of the processor altered, and for a tenth of the files also the unaltered program under valgrind. Every sample matched byte for byte, and the three agreed on a damaged copy of each file. The files had up to 12 `--by` columns, groups' cells of about 64 bytes in all, and records about as long as a block.
- **A failing or slow system.** 2,008 runs with an error injected into a system call, such as a read, write, sync, rename or close. Exit code 0 always meant a whole and right result, each saved file was old or whole, and the plan was never new without the sample. Also a read and a sync that took 70 s, an input that was dropped from the page cache while it was read, non-blocking pipes and terminals, named pipes, closed standard streams, and low limits on memory, stack and open files. With 6 to 12 open files allowed, or no threads, the runtime stops with 102, and without random bytes with 101. README.md lists neither code.
- **Permissions,** as root with no capabilities, so that they apply: read-only, write-only and sticky folders, other people's files, and hard links. Replaced files kept their modes, and those that couldn't be replaced were left alone.
- **Names.** 1,040 pairs of an input and a destination, through links, `..` and odd names, and every Unicode character in a `--minimum`'s value. All worked. A link under /proc/self/cwd is refused with 3, as is a relative name in a folder whose path is over 4,095 bytes long.
- **Awkward shapes,** in files of up to 2 GB: CSV inside cells, cells of thousands of lines, an early unclosed quote, 2 million long group names, 10 million blank lines before the header, and 20 million reserves. The last was the slowest, at 9 s.
- **Not tried:** ARM, a network or FAT disk, a login other than root, a real power cut, or a system with no /dev/stdout.

### For the owner to decide
The six gaps above are still open, and I saw each of these as well. I don't count them as bugs, since each follows from a limit that README.md or NOTES.md gives, or is something that an owner could want. The closest is 8, which breaks rule 7 in the same way as gap 4 does.

7. **A totals row or a repeated header is sampled as a payment.** I added `,,Total,3035` to examples/payments.csv, and ran `-n 4 -s 1 -b region --minimum 1`. The row became a group, so it was sure to be drawn, and README.md's way of projecting a total then adds the whole 3,035 on top. Two exports joined by `cat` do the same with the second header. The exit code is 0, with no warning, though the plan shows the odd group. Should a record that equals the header get a warning, and README.md say to remove totals first?
8. **Gap 4 doesn't need a memory mapping.** A write moves the file's times as it begins, so one that's already under way when the run starts isn't noticed. I overwrote a 1 GB file in place with a single write, changing `old` to `new`, and started `-n 1000 -b v --out-dir audit` 10 ms later. All 10 tries exited with 0 and a mix of the two versions. In one, the plan gave `old` 725 places and the sample had 453 such rows. Four plans had a group `ned` or `olw`, which neither version has. Few programs write that much in one call.
9. **Gap 2 also happens if plan.csv is read-only,** which is likelier in an audit folder than a link is. After `chmod 444 audit/plan.csv`, a run without root's rights replaced sample.csv, and only then exited with 3.
10. **A private input gives a sample that others can read.** With an input of mode 600 and the usual umask, a new sample.csv has mode 644, as it would after `>`. It holds whole payment records. Should a new file be no more open than the input?
11. **A forgotten `--separator` can go unnoticed without `--by`.** A file with semicolons and no commas is read as one column. The right records are drawn, but the rows mix separators, as in `sample,,1,10451216379200822465,1;5`, and the exit code is 0.
