# A curve for drops.txt, which slows down in the middle and speeds up again.
1001 0
1005 0.03125 ease 2
1009 0.052083333333 ease 2
1013 0.083333333333
