Signup funnel as of 2025-03-03 13:00 UTC, with a time limit of 7d
3 people started: 2 completed (67%), 0 dropped out, 1 still going

Step                People  Of all  Of prior  Dropped  Still going
1. signed_up             3    100%         -        0            0
2. created_project       3    100%      100%        0            1
3. invited_friend        2     67%       67%        -            -

Way to step 2    Step 2  Step 3  Completed  Dropped  Still going  Median
created_project       0       0          -        0            0       -
shared_template       2       1        50%        0            1      2h
used_template         1       1       100%        0            0      2h

Way to step 3    Step 3  Completed  Dropped  Still going  Median
invited_friend        0          -        0            0       -
shared_template       2       100%        0            0     30m

Time taken                         Median  90% within
signed_up to created_project           2h          3h
created_project to invited_friend     30m          1h
Start to finish                        3h          4h

Signup week  Step 1  Step 2  Step 3  Completed  Dropped  Still going
2025-03-03        3       3       2        67%        0            1

Source     Step 1  Step 2  Step 3  Completed  Dropped  Still going
(unknown)       3       3       2        67%        0            1
