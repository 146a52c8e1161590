Signup funnel as of 2025-03-03 11:30 UTC, with a time limit of 7d
2 people started: 1 completed (50%), 0 dropped out, 1 still going

Step               People  Of all  Of prior  Dropped  Still going
1. signed_up            2    100%         -        0            0
2. invited_friend       2    100%      100%        0            1
3. invited_friend       1     50%       50%        -            -

Way to step 2   Step 2  Step 3  Completed  Dropped  Still going  Median
invited_friend       1       0         0%        0            1      1h
shared_link          1       1       100%        0            0     30m

Way to step 3   Step 3  Completed  Dropped  Still going  Median
invited_friend       1       100%        0            0      2h
shared_link          0          -        0            0       -

Time taken                        Median  90% within
signed_up to invited_friend          45m          1h
invited_friend to invited_friend      2h          2h
Start to finish                   2h 30m      2h 30m

Signup week  Step 1  Step 2  Step 3  Completed  Dropped  Still going
2025-03-03        2       2       1        50%        0            1

Source     Step 1  Step 2  Step 3  Completed  Dropped  Still going
(unknown)       2       2       1        50%        0            1
