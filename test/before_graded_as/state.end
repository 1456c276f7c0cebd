
4290501714 22241 52 2 2239
