Signup funnel as of 2025-03-03 11:00 UTC, with a time limit of 7d
2 people started: 1 completed (50%), 0 dropped out, 1 still going

Step          People  Of all  Of prior  Dropped  Still going
1. visited         2    100%         -        0            1
2. signed_up       1     50%       50%        -            -

Way to step 1  Step 1  Step 2  Completed  Dropped  Still going  Median
visited             1       1       100%        0            0       -
signed_up           1       0         0%        0            1       -

Way to step 2  Step 2  Completed  Dropped  Still going  Median
signed_up           1       100%        0            0      5m
google_signup       0          -        0            0       -

Time taken            Median  90% within
visited to signed_up      5m          5m

Signup week  Step 1  Step 2  Completed  Dropped  Still going
2025-03-03        2       1        50%        0            1

Source     Step 1  Step 2  Completed  Dropped  Still going
(unknown)       2       1        50%        0            1

Not counted
  1 person who never did step 1
