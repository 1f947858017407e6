100001 100002 100003 100004
