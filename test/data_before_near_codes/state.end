
1577875392 7673 14 2 5190
