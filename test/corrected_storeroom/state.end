
730676558 9345 13 2 4981
