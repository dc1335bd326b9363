395
