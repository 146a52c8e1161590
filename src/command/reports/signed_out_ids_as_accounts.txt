Signup funnel as of 2025-03-04 09:15 UTC, with a time limit of 7d
2 people started: 0 completed (0%), 0 dropped out, 2 still going

Step          People  Of all  Of prior  Dropped  Still going
1. visited         2    100%         -        0            2
2. signed_up       0      0%        0%        -            -

Time taken            Median  90% within
visited to signed_up       -           -

Signup week  Step 1  Step 2  Completed  Dropped  Still going
2025-03-03        2       0         0%        0            2

Source  Step 1  Step 2  Completed  Dropped  Still going
0            1       0         0%        0            1
ads          1       0         0%        0            1

Not counted
  2 people who never did step 1
