
1769466097 10838 23 2 4363
