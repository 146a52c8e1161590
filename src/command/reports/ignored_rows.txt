Signup funnel as of 2025-03-12 12:00 UTC, with a time limit of 7d
2 people started: 1 completed (50%), 1 dropped out, 0 still going

Step                People  Of all  Of prior  Dropped  Still going
1. started_trial         2    100%         -        1            0
2. created_project       1     50%       50%        -            -

Time taken                        Median  90% within
started_trial to created_project      1h          1h

Instead of created_project, after started_trial  People  Of 1 dropped
(nothing more within the limit)                       1          100%

Signup week  Step 1  Step 2  Completed  Dropped  Still going
2025-02-24        1       1       100%        0            0
2025-03-03        1       0         0%        1            0

Source      Step 1  Step 2  Completed  Dropped  Still going
ads              1       0         0%        1            0
newsletter       1       1       100%        0            0

Signup week  Source      Step 1  Step 2  Completed  Dropped  Still going
2025-02-24   newsletter       1       1       100%        0            0
2025-03-03   ads              1       0         0%        1            0

Not counted
  1 person who never did step 1
