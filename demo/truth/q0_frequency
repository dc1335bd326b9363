5000
