# Notes

## Open questions about the spec
- **Should every group get at least one record?** The auditors want to cover "every region and grant type", but largest remainders can give a very small group nothing. The program follows largest remainders, and warns when a group is left out.
- **Are reserves ranked within each group, or across the file?** Here it's within each group, so that a replacement keeps the sample even. A group with nothing in the sample has nothing to replace, and gets no reserves.
- **What format is the file?** The spec doesn't say. The program reads CSV with a header row.

## Rules that must always hold
1. The sample has exactly as many records as I asked for.
2. Each group gets its share by largest remainders, and is never asked for more than it holds.
3. Each group contributes precisely its lowest-numbered records, and its reserves are the next lowest, in order.
4. A cutoff that misses costs another pass, and never changes the sample.
5. The same file, options and seed give the same output, on any machine and any number of cores.
6. The sample is in file order, and each record in it is exactly as the file has it.
7. A file that's malformed, or that changes while it's read, gives an error and not a sample.
