Signup funnel as of 2025-03-12 09:00 UTC, with a time limit of 7d
4 people started: 1 completed (25%), 3 dropped out, 0 still going

Step                People  Of all  Of prior  Dropped  Still going
1. signed_up             4    100%         -        1            0
2. created_project       3     75%       75%        2            0
3. invited_friend        1     25%       33%        -            -

Way to step 2    Step 2  Step 3  Completed  Dropped  Still going  Median
created_project       2       1        50%        1            0  1h 30m
used_template         1       0         0%        1            0     20m

Time taken                         Median  90% within
signed_up to created_project           1h          2h
created_project to invited_friend      1h          1h
Start to finish                        3h          3h

Instead of created_project, after signed_up  People  Of 1 dropped
(nothing more within the limit)                   1          100%
(created_project, but too late)                   1          100%

Instead of invited_friend, after created_project  People  Of 2 dropped
invite_failed                                          1           50%
(nothing more within the limit)                        1           50%

Signup week  Step 1  Step 2  Step 3  Completed  Dropped  Still going
2025-03-03        3       2       0         0%        3            0
2025-03-10        1       1       1       100%        0            0

Source     Step 1  Step 2  Step 3  Completed  Dropped  Still going
(unknown)       4       3       1        25%        3            0
