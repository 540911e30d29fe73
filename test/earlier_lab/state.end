
3853725469 31670 60 2 5908
