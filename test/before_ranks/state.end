
2264007697 8217 5 3 7919

