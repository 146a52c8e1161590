Signup funnel as of 2025-03-03 09:05 UTC, with a time limit of 1d
1 person started: 1 completed (100%), 0 dropped out, 0 still going

Step  People  Of all  Of prior  Dropped  Still going
1. a       1    100%         -        0            0
2. b       1    100%      100%        -            -

Time taken  Median  90% within
a to b          5m          5m

Signup week  Step 1  Step 2  Completed  Dropped  Still going
2025-03-03        1       1       100%        0            0

Source     Step 1  Step 2  Completed  Dropped  Still going
(unknown)       1       1       100%        0            0
