180
