Signup funnel as of 2025-03-14 12:00 UTC, with a time limit of 7d
5 people started: 1 completed (20%), 1 dropped out, 3 still going

Step                People  Of all  Of prior  Dropped  Still going
1. signed_up             5    100%         -        1            3
2. created_project       1     20%       20%        -            -

Way to step 1  Step 1  Step 2  Completed  Dropped  Still going  Median
signed_up           2       0         0%        0            2       -
google_signup       3       1        33%        1            1       -

Time taken                    Median  90% within
signed_up to created_project      1h          1h

Instead of created_project, after signed_up  People  Of 1 dropped
(nothing more within the limit)                   1          100%

Signup week  Step 1  Step 2  Completed  Dropped  Still going
2025-03-03        3       1        33%        1            1
2025-03-10        2       0         0%        0            2

Source     Step 1  Step 2  Completed  Dropped  Still going
ads             4       0         0%        1            3
(unknown)       1       1       100%        0            0

Signup week  Source     Step 1  Step 2  Completed  Dropped  Still going
2025-03-03   ads             2       0         0%        1            1
2025-03-03   (unknown)       1       1       100%        0            0
2025-03-10   ads             2       0         0%        0            2
