Signup funnel as of 2025-03-13 11:30 UTC, with a time limit of 7d
3 people started: 1 completed (33%), 1 dropped out, 1 still going

Step                People  Of all  Of prior  Dropped  Still going
1. signed_up             3    100%         -        1            1
2. created_project       1     33%       33%        -            -

Time taken                    Median  90% within
signed_up to created_project     30m         30m

Instead of created_project, after signed_up  People  Of 1 dropped
(nothing more within the limit)                   1          100%

Signup week  Step 1  Step 2  Completed  Dropped  Still going
2025-03-03        1       0         0%        1            0
2025-03-10        2       1        50%        0            1

Source     Step 1  Step 2  Completed  Dropped  Still going
(unknown)       3       1        33%        1            1
