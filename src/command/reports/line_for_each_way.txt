Signup funnel as of 2025-03-13 11:00 UTC, with a time limit of 7d
6 people started: 2 completed (33%), 3 dropped out, 1 still going

Step                People  Of all  Of prior  Dropped  Still going
1. signed_up             6    100%         -        2            0
2. created_project       4     67%       67%        1            1
3. invited_friend        2     33%       50%        -            -

Way to step 2    Step 2  Step 3  Completed  Dropped  Still going  Median
created_project       2       1        50%        0            1  1h 30m
used_template         2       1        50%        1            0     20m

Time taken                          Median  90% within
signed_up to created_project           45m          2h
created_project to invited_friend  12h 55m         22h
Start to finish                        14h          1d

Instead of created_project, after signed_up  People  Of 2 dropped
import_failed                                     1           50%
(nothing more within the limit)                   1           50%
(created_project, but too late)                   2          100%

Instead of invited_friend, after created_project  People  Of 1 dropped
used_template                                          1          100%

Signup week  Step 1  Step 2  Step 3  Completed  Dropped  Still going
2025-03-03        5       3       2        40%        3            0
2025-03-10        1       1       0         0%        0            1

Source     Step 1  Step 2  Step 3  Completed  Dropped  Still going
(unknown)       6       4       2        33%        3            1
