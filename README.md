# Highway Stakeout Book

An HTTP service that merges road design revisions with crews' offline staking records, and works out
which stakes in the ground are now wrong.
