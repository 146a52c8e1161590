Signup funnel as of 2025-03-13 10:00 UTC, with a time limit of 7d
4 people started: 1 completed (25%), 2 dropped out, 1 still going

Step                People  Of all  Of prior  Dropped  Still going
1. signed_up             4    100%         -        2            1
2. created_project       1     25%       25%        -            -

Time taken                    Median  90% within
signed_up to created_project      1h          1h

Instead of created_project, after signed_up  People  Of 2 dropped
Email_bounced                                     1           50%
changed_email_address                             1           50%
email                                             1           50%
(nothing more within the limit)                   1           50%

Signup week  Step 1  Step 2  Completed  Dropped  Still going
2025-03-03        2       0         0%        2            0
2025-03-10        2       1        50%        0            1

Source     Step 1  Step 2  Completed  Dropped  Still going
(unknown)       4       1        25%        2            1
