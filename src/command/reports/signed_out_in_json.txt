Signup funnel as of 2025-03-03 12:00 UTC, with a time limit of 7d
2 people started: 1 completed (50%), 0 dropped out, 1 still going

Step          People  Of all  Of prior  Dropped  Still going
1. visited         2    100%         -        0            1
2. signed_up       1     50%       50%        -            -

Time taken            Median  90% within
visited to signed_up     10m         10m

Signup week  Step 1  Step 2  Completed  Dropped  Still going
2025-03-03        1       1       100%        0            0
no signup         1       0         0%        0            1

Source     Step 1  Step 2  Completed  Dropped  Still going
(unknown)       2       1        50%        0            1

Not counted
  1 row with no ID, or from a shared device with no clear owner
