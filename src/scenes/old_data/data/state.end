
1882436713 11194 26 2 5333
