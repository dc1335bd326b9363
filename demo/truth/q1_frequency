5210
