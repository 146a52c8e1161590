Signup funnel as of 2025-03-03 11:30 UTC, with a time limit of 1d
2 people started: 1 completed (50%), 0 dropped out, 1 still going

Step  People  Of all  Of prior  Dropped  Still going
1. a       2    100%         -        0            1
2. b       1     50%       50%        -            -

Time taken  Median  90% within
a to b         30m         30m

Signup week  Step 1  Step 2  Completed  Dropped  Still going
2025-03-03        2       1        50%        0            1

Source     Step 1  Step 2  Completed  Dropped  Still going
(unknown)       1       0         0%        0            1
ads             1       1       100%        0            0

Not counted
  1 person who never did step 1
