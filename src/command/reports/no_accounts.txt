Signup funnel as of 2025-03-03 10:00 UTC, with a time limit of 7d
1 person started: 1 completed (100%), 0 dropped out, 0 still going

Step                People  Of all  Of prior  Dropped  Still going
1. signed_up             1    100%         -        0            0
2. created_project       1    100%      100%        -            -

Time taken                    Median  90% within
signed_up to created_project      1h          1h

Signup week  Step 1  Step 2  Completed  Dropped  Still going
no signup         1       1       100%        0            0

Source     Step 1  Step 2  Completed  Dropped  Still going
(unknown)       1       1       100%        0            0
