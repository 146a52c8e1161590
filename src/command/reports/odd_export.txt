Signup funnel as of 2025-03-03 11:00 UTC, with a time limit of 1h
2 people started: 2 completed (100%), 0 dropped out, 0 still going

Step  People  Of all  Of prior  Dropped  Still going
1. a       2    100%         -        0            0
2. b       2    100%      100%        -            -

Time taken  Median  90% within
a to b         20m         30m

Signup week  Step 1  Step 2  Completed  Dropped  Still going
2025-03-03        2       2       100%        0            0

Source     Step 1  Step 2  Completed  Dropped  Still going
(unknown)       1       1       100%        0            0
ads             1       1       100%        0            0

Not counted
  1 row with no ID, or from a shared device with no clear owner
