
3385684529 17258 42 2 2117
