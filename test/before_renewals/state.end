
436083633 4619 16 2 1948
