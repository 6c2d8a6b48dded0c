
171482786 8036 9 3 7072
