# evensample

evensample is for auditors who have to check a fair sample of payments, such as a funder's grants, from a list that's far too long to check in full. You give it the list as a CSV file, say how many payments you want, and name the columns that the sample has to cover, such as the region and the type of grant. It picks exactly that many at random, with each group represented in proportion to its size, and ranks some reserves for any that can't be used.

The same file and the same command always give the same sample, so a colleague can repeat your work, or [check it without this program](#checking-a-sample-without-this-program). A list of 100 million payments takes about a second.

## Drawing a sample
Build the program once with `stet build`, which writes tmp/main. It needs a CSV file (RFC 4180) with a header row, and with one payment, or *record*, in each row after that. examples/payments.csv has ten:

    $ head -4 examples/payments.csv
    id,region,grant,amount
    1,north,arts,100
    2,south,arts,250
    3,north,"arts",75

Make a folder for the results, and draw four of them:

    $ mkdir -p tmp/audit
    $ tmp/main examples/payments.csv --size 4 --seed 2027 --by region --by grant --reserves 1 --out-dir tmp/audit

- `--size` is how many records the sample has. If the file has fewer, the run is refused, so a sample is never short.
- `--seed` is a whole number of your choice, which decides the random numbers. Keep it with your working papers, since you need it to repeat the draw.
- `--by` names a column to group by. Records that agree in all of those columns make a *group*, and with no `--by` the whole file is one group.
- `--reserves` is how many spare records to rank in each group. It's 3 unless you say otherwise, and 0 gives the sample alone. A group gets fewer if it runs out of records.
- `--out-dir` is the folder in which to save the two files below. It replaces any earlier ones.

If your file's cells aren't separated by commas, add `--separator semicolon`, `--separator tab` or `--separator pipe`. **Remove any totals rows first,** since they aren't noticed, and would be sampled like payments.

The *plan* shows how many records each group has, and how many of them were taken for the sample and as reserves:

    $ cat tmp/audit/plan.csv
    region,grant,records,sample,reserves
    north,arts,5,2,1
    north,sport,2,1,1
    south,arts,3,1,1

The sample has the chosen records just as your file has them, after four added columns:

    $ cat tmp/audit/sample.csv
    pick,reserve_rank,record_number,random_number,id,region,grant,amount
    sample,,3,4155810409083174737,3,north,"arts",75
    sample,,6,3314690955962000765,6,north,arts,"1,200"
    sample,,7,13122263677089504245,7,north,sport,15
    sample,,8,10253933861629282056,8,south,arts,60
    reserve,1,1,6423385959715476896,1,north,arts,100
    reserve,1,4,17139832275046864706,4,north,sport,900
    reserve,1,5,13422393797461775885,5,south,arts,40

The sampled records come first, in file order, and then come each group's reserves. If a sampled record can't be used, take its group's reserve of rank 1, and then rank 2. `record_number` is the record's place in your file, and `random_number` is the number that it drew. Each group's lowest numbers are the ones that are chosen.

A very small group's share can be rounded down to nothing. It then gets no reserves either, and the program warns you that groups were left out. Use a [minimum](#minimums) to be sure of covering every group.

Without `--out-dir`, the sample is printed instead, or with `--plan` just the plan. `--out FILE` saves either of those to a file, all or nothing. `--help` lists every option.

## Minimums
`--minimum N` takes at least N records from every group, and `--minimum N:COLUMN=VALUE` from every group with that value in that `--by` column. COLUMN ends at the first `=`, and VALUE may be empty. Give as many as you like. A group's *floor* is the largest N that applies to it, or its size if that's less.

A group whose share would be below its floor is *raised*: it gets exactly its floor, and the others share what's left. The plan says which were:

    $ tmp/main examples/payments.csv --size 5 --seed 2027 --by region --by grant --minimum 1 --minimum 2:grant=sport --plan
    region,grant,records,sample,reserves,raised
    north,arts,5,2,3,no
    north,sport,2,2,0,yes
    south,arts,3,1,2,no

The sample is never enlarged. If the floors add up to more than `--size`, the run is refused, and says how large a sample they need. A VALUE that no group has is refused as a wrong command line.

### Projecting a total
Such a sample isn't proportional, so **don't scale up its plain average.** Whenever `--minimum` is given, even as 0, each row says how many records its group has, and how many of them are in the sample:

    $ tmp/main examples/payments.csv --size 5 --seed 2027 --by region --by grant --minimum 1 --minimum 2:grant=sport --reserves 0
    pick,reserve_rank,record_number,random_number,group_records,group_sample,id,region,grant,amount
    sample,,3,4155810409083174737,5,2,3,north,"arts",75
    sample,,4,17139832275046864706,2,2,4,north,sport,900
    sample,,6,3314690955962000765,5,2,6,north,arts,"1,200"
    sample,,7,13122263677089504245,2,2,7,north,sport,15
    sample,,8,10253933861629282056,3,1,8,south,arts,60

A sampled record stands for `group_records / group_sample` records. Multiply each `sample` row's amount by that, and add them up. Here that's (75 + 1,200) × 5/2 + (900 + 15) × 2/2 + 60 × 3/1 = 4,282.50.

Count a reserve only in place of the record that it replaces, which has the same two numbers. A group that gets nothing is missing from the total, so heed the warning, or use `--minimum 1`.

## Damaged exports and the wrong separator
A file can be well formed and still not be what was meant. A sign of that gets one warning on standard error, with `--plan` too, which changes neither the output nor the exit code. A run that's refused gives no such warning.

- `warning: the last line has no ending, so the file may have been cut off` means that the file's last byte isn't a line feed. **A cut between records still can't be noticed,** so compare the plan's counts with the number of records that you expect.
- `warning: the header seems to be repeated among the records` means that a group's cells are each the name of their own `--by` column, as when two exports are joined with `cat`. For this check alone, a byte-order mark at the start of a cell is ignored. The line still counts as a record, and can be drawn. **Without `--by` there's no check.**

**Without `--by`, a forgotten `--separator` can go unnoticed.** A file with semicolons and no commas is read as a single column. The right records are drawn, but the rows then mix separators, as in `sample,,1,10451216379200822465,1;5`, and the exit code is 0.

## Saving
**A newly saved file has the usual permissions, even if the input is private.** A sample holds whole payment records, so save it in a folder that only the right people can read.

### The sample and its plan together
With `--out-dir DIR`, `sample.csv` has what the command would print without that option, and `plan.csv` what it would print with `--plan`. It reads no more of the file than the sample alone does. Those are the names whatever the separator. Files that already have them are replaced without asking, and other files are left alone. Nothing is printed on standard output.

- `--out-dir` can't go with `--out` or `--plan`, and the exit code is then 2.
- The folder has to exist. Otherwise the exit code is 3, and no record is read.
- Both names are checked before any record is read, the sample's first. If one is a folder, a symbolic link, a pipe, a device or a file that you may not write, the run names it and exits with 3.
- A run that's refused, for that or any other reason, leaves both files as they were.
- Each file is saved all or nothing: first the sample, and then the plan. If one can't be saved after all, the run stops there, names it and exits with 3. That happens if the disk is full, say, or if a colleague's file may be written but not replaced, as in a sticky folder.
- **A failure or an interruption between the two saves leaves the new sample beside the old plan.** Repeat the run to mend that.

Runs into one folder take turns to save: one waits, and the folder ends with both files of whichever saved last. The lock is on the folder itself, so it adds no file, and a run that's killed holds up nobody. There are limits:
- **On a network disk, such as NFS or SMB, the lock may only keep out runs on the same machine.** Give each machine a folder of its own.
- A folder that you may not read, or on a disk with no locks, can't be locked. Nothing is saved there, and the exit code is 3.
- `--out` takes no turn, even if it names one of the two files.

### Protecting the input
A run is refused, with exit code 2, if its result would go into the input file under any name or link. That's so for `--out` and for both files of `--out-dir`, and without those for standard output, as after `>> FILE`. There are limits:
- `> FILE` empties the file before the program starts, so the refusal comes too late.
- Standard error isn't checked, so `2>> FILE` adds any message to the file, even the refusal.
- Standard output is looked up as /dev/stdout, and isn't checked on a system that lacks that. If the lookup fails, as it does for a file whose full path is over 4,095 bytes long, nothing is printed and the exit code is 3.

A save writes a hidden file first, and removes any that an interrupted save left. So with `--out` or `--out-dir`, an input whose name begins with `.` and ends with `.saving~` is refused with exit code 2, and so is a symbolic link that leads to one. Rename it first, or print from it.

## Other details
### The input
The input has to be a file and not a pipe, since the chosen records are read again.

It mustn't change during a run. If its size, its time of modification or its time of status change moves, the run stops with an error. **That misses an edit that moves none of them,** as one may within a tick of the disk's clock, or through a memory mapping. A long write that's already under way when the run starts may not be noticed either, so wait for an export to finish.

### The added columns' names
If the input's header already has one of the sample's four added names, as an earlier sample's does, all four get the same suffix. It's the first of `_2`, `_3` and so on with which none of them is in the header. The plan's three added names follow the same rule, but are only compared with the `--by` columns, so `--by sample --plan` begins `sample,records_2,sample_2,reserves_2`. With `--minimum` there are six names, or four in a plan, and they all share the suffix.

### Exit codes
| Code | Meaning |
|-:|-|
| 0 | The result was printed or saved, perhaps with a warning. |
| 1 | The file is malformed or has too few records, or the sample is too small for its minimums. |
| 2 | The command line is wrong, or the result could harm the input. |
| 3 | A file can't be read or written, or the input changed during the run. |
| 101 or 102 | A run can stop with either if the system denies it what it needs, such as open files. |
| 141 | The output's pipe was closed, as by `head`. The run ends quietly. |

## Checking a sample without this program
1. Number the records from 1, leaving out the header and blank lines. Record `i` gets the `i`th output of SplitMix64 for the seed, which in unsigned 64-bit arithmetic is:

       z = seed + i * 0x9E3779B97F4A7C15
       z = (z ^ (z >> 30)) * 0xBF58476D1CE4E5B9
       z = (z ^ (z >> 27)) * 0x94D049BB133111EB
       z ^ (z >> 31)

2. A group's exact share is its size times the sample's size, over the number of records. Round each down, and give the places that are left to the groups with the largest remainders.
3. Equal remainders are settled by lot. Sort the groups by the bytes of their cells, in the order of the `--by` options. The `k`th gets the number for `i = -k`, and the lower number wins.
4. Sort each group by random number. Its first records are in the sample, and the next are its reserves.

With `--minimum`, do this before step 2. Give each group whose exact share, unrounded, is below its floor exactly that floor, and set it aside. Work out the others' shares again, from the places and records that are left, and repeat until none is below its floor. Then round those last shares by steps 2 and 3. The raised groups still count in the order for the lots.

For example, these are the shares for `--size 10 --minimum 2`:

| Group | Records | Floor | 10 places, 30 records | 9 places, 29 records | 7 places, 23 records | Sample |
|-|-:|-:|-:|-:|-:|-:|
| east | 1 | 1 | 0.33, raised | | | 1 |
| north | 13 | 2 | 4.33 | 4.03 | 3.96 | 4 |
| south | 6 | 2 | 2 | 1.86, raised | | 2 |
| west | 10 | 2 | 3.33 | 3.10 | 3.04 | 3 |

## What's proved, and what's only tested
Something that's *proved* has been shown by the compiler's prover to hold for any number of records and groups, any seed and any `--margin`. Something that's *only tested* has been tried on many examples, so a case that nobody tried could still be wrong.

In short, the choice of records is proved, while reading them from your file and copying them into the results are only tested. The proofs begin once each record has been read and its group has been looked up. They end with the list of records to write, and the order of the checks and saves. They don't rule out a crash, or an error for a good file, and they don't cover the bytes that are written, the messages or the exit code. They're about one run, so they don't show that runs take turns, or that nothing else replaces a file.

### Proved
The sample is fair:
- **Anyone can work out the random numbers.** Each record's number, and each group's lot, is the one that the formula above gives. No two records share a number.
- **No record is missed or counted twice.** Each one that has been read is counted once, in its own group. The groups are in order of name.
- **Each group gets its fair share.** The shares add up to `--size`, and each group gets at least its floor and no more than it holds. A raised group gets exactly its floor. Every other group gets its exact share of what's left, rounded down or up, and those that are rounded up have the largest remainders, and then the lowest lots. Dividing the sample fails exactly when the file has fewer records than `--size`, or the floors add up to more.
- **Minimums do just what you asked.** A group's floor is the largest minimum that applies to it, or its size if that's less. It's raised exactly when its share, at the rate that the others end up with, is below that. If none is raised, the shares are those that there would be with no minimums.
- **Only the random numbers decide which of a group's records are chosen.** The sample has exactly the size that you asked for, and is in file order. A record is in it if and only if it's among its group's lowest-numbered, as many as the group's share. The shortcuts that make the program fast can't change that.
- **The reserves are the next in line.** A group's reserves are its next lowest-numbered records, ranked from 1. It gets as many as you asked for, or all that it has left, or none if it has no place in the sample.
- **The figures for projecting a total are worked out correctly.** For each sampled record and reserve, `group_records` is how many records of its own group the file has, and `group_sample` is how many the sample has.
- **The file is only read again so many times.** If a shortcut fails, the program tries again more cautiously, and a group can't cause that more than 29 times.

Your files are handled in a safe order:
- **Nothing is written until the input has been checked for changes** since it was counted and the records were chosen. The chosen rows are then shared out among the processor's cores with none lost, repeated or out of order.
- **The result doesn't go into the input.** Nothing is saved or printed until the system has said that the place for the result isn't the input file. Nor is anything saved until the input has been found not to look like an unfinished save. Files are only changed by such a save.
- **A run's plan describes its sample.** The shares are worked out just once, so the two can't be given different ones. With `--out-dir`, the header isn't read until both names have passed their check. Neither save begins until a lock has been taken, just once, and the plan's doesn't begin until the sample's has succeeded.
- **An added column is given a name that's free,** going by the list of names that are taken.
- **A warning of a damaged export can't change the result,** since it isn't given until the result has been printed or saved.

### Checked on every run
The file is read in pieces. The program stops unless each piece begins where the one before it ended, and the last reaches the file's end. If the file is read again, it has to have the same groups, with the same sizes, and each one's own minimum has to have been used. The file's size and times have to stay the same too, which [can miss an edit](#the-input).

### Only tested
- **Reading your file.** That's reading CSV, refusing a malformed file, finding each record's group from its cells, and handing the records to the count in order. These are compared with plain versions: on every very short mix of letters, quotes, commas and line endings, on generated files that are cut at arbitrary places, and on a large file with one core and with four.
- **Making the groups.** Tests show that a good file gets a sample, that the groups are made from the `--by` columns, and that they sort as their cells' bytes do, which decides each group's lot.
- **Understanding `--minimum`.** That's reading it, finding the cells of a group to compare it with, and refusing a value that no group has. Tests also show that the rounds of raising come to an end, and soon.
- **Writing the results.** That's the plan's rows and the sample's, which takes finding each chosen record again, copying it unchanged, putting `group_records` and `group_sample` on the right row, and printing the rows in order.
- **Naming the added columns.** Tests show that they're compared with the right columns of your file, share the first free suffix, and are written as they were chosen.
- **Noticing a change to the input,** and looking again once the rows are written.
- **Saving all or nothing,** despite kills, power cuts and a failing disk.
- **Recognizing the input** through any link or redirection, and telling an unfinished save by its name or through a link, which has to cover every file that a save clears away. Tests also show that other places can still be printed to, and that the result goes only where you asked, so that a run with `--out` or `--out-dir` prints nothing.
- **The warnings and refusals.** The right files get a warning of damage, once, and the same result as they would without it. A refusal or a failed save ends the run with the right message and exit code.
- **The two files of `--out-dir`.** They have the right names and the same bytes as two separate runs would print, the plan costs no reading, and a refused run leaves both alone. A missing folder is refused, and so is a name that's taken by anything but a plain file that you may write.
- **Taking turns.** The lock is the folder's, it's held until both files are saved, and a kill releases it.
- **The speed.** Few records are kept in memory or sorted, and reading the file once is usually enough.

The tests only run the vector instructions of the processor that they're on.

## How it works, and what it costs
The result is a stratified sample, divided among the groups by largest remainders. Most records are accepted or skipped at once, and only a thin waiting list is sorted.

One pass (src/census.stet) checks and counts every record, on all cores and 512 bytes at a time. Meanwhile it shortlists the records whose numbers are under a high estimate of their group's cutoff, which allows for its minimum (src/tally.stet).

Once the sample is apportioned, each group gets two cutoffs, `--margin` standard deviations either side of where its last record is expected, and the shortlist is sieved by those (src/sifting.stet and src/draw.stet). If a group has too many records below the first or too few below the second, its margin is widened and the pass is repeated. `--margin 0 --verbose` shows that happening on a large file.

The pass is also repeated if an estimate turns out to have been too low, as it can be when a file's first records are much shorter or longer than the rest. That costs time, but doesn't change the sample, and `--verbose` doesn't count it.

These times are for 100 million records (8 GB, in the page cache), on four cores with AVX-512. Just reading that file takes them 0.4 s, and with only AVX2 the program takes nearly twice as long.

| Sample | Groups | Kept waiting | Time | Memory |
|-:|-:|-:|-:|-:|
| 2,000 | 110 | 6,322 | 0.5 s | 19 MB |
| 50,000 | 110 | 20,926 | 0.5 s | 19 MB |
| 1,000,000 | 110 | 76,574 | 0.8 s | 28 MB |
| 50,000 | 30,030 | 622,600 | 1.0 s | 43 MB |

Minimums add no pass, and with about 100 groups no time that can be measured. With a million groups, those that name a value add about a second. Minimums that the sample is too small for can take the time and memory of the sample that they need before they're refused, which `--plan` avoids. Likewise, a `--size` far above the file's number of records can take much memory before it's refused.

Each sampled record takes about 15 bytes, and a reserve about 75. A group takes about 150, and up to 1,000 more for its share of the shortlist. That's for each way that the file spells it: with or without quotes, say, or after blank lines. The longest record has to fit in memory several times over, and up to 32 chosen records are held at once however long they are. `--out-dir` also holds the plan's text until it's saved.
