Signup funnel as of 2025-12-01 08:02 UTC, with a time limit of 7d
3 people started: 1 completed (33%), 2 dropped out, 0 still going

Step                People  Of all  Of prior  Dropped  Still going
1. signed_up             3    100%         -        2            0
2. created_project       1     33%       33%        -            -

Time taken                    Median  90% within
signed_up to created_project      1h          1h

Instead of created_project, after signed_up  People  Of 2 dropped
(nothing more within the limit)                   2          100%

Signup week  Step 1  Step 2  Completed  Dropped  Still going
2025-03-03        3       1        33%        2            0

Source     Step 1  Step 2  Completed  Dropped  Still going
(unknown)       3       1        33%        2            0

Not counted
  1 person who never did step 1
