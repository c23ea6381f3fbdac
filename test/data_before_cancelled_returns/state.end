
484698213 9466 18 2 5155
