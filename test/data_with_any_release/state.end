
3297623505 5783 8 2 3864
